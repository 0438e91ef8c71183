; Does the same as single.asm with two buffers, each with its own tag. While it works in one, the
; other is sent back and then refilled.

chunk = 512                     ; 64 vertices of 8 bytes
buffers = 1024                  ; Flipping the 512 bit gives the other buffer.

        set   r2, 64            ; r2 is this chunk's address in main memory
        get   r0, r0, r2, 2
        set   r3, buffers       ; r3 is its buffer
        set   r4, 0             ; r4 is its tag
        sub   r5, r1, r2
        min   r5, r5, chunk     ; r5 is its size
        get   r3, r2, r5, r4
        wait  2
        vload v12, [0]
        vload v13, [16]
        vload v14, [32]
        vload v15, [48]

next_chunk:
        add   r6, r2, r5        ; r6 to r9 are the same for the next chunk, which may be empty
        xor   r7, r3, chunk
        xor   r8, r4, 1
        sub   r9, r1, r6
        min   r9, r9, chunk
        getf  r7, r6, r9, r8    ; The fence lets that buffer's put finish first.
        wait  r4

        set   r10, r3
        add   r11, r3, r5
next_vertex:
        vunpack v0, [r10]
        vsplat v1, v0, x
        vmul  v2, v1, v12
        vsplat v1, v0, y
        vmadd v2, v1, v13, v2
        vsplat v1, v0, z
        vmadd v2, v1, v14, v2
        vadd  v2, v2, v15
        vpack v2, [r10]
        add   r10, r10, 8
        jlt   r10, r11, next_vertex

        put   r3, r2, r5, r4
        set   r2, r6
        set   r3, r7
        set   r4, r8
        set   r5, r9
        jne   r5, r0, next_chunk

        wait  0
        wait  1
        halt
