; Transforms the vertices that some indices name, in place and with two buffers. One list copy
; gathers a batch, and one scatters it. Main memory has the matrix, the vertices, the indices of 4
; bytes each, and lastly the address of the first index. No vertex may be named twice.

batch = 256                     ; 64 indices
indices = 256                   ; Where a batch's indices are fetched to, with tag 2.
buffers = 1024                  ; Flipping the 512 bit gives the other buffer.
other = 512
its_list = 1024                 ; A buffer's list is this far above it.

        sub   r1, r1, 4         ; r1 is the end of the indices
        set   r2, 64
        set   r3, 4
        get   r0, r0, r2, 2
        get   r2, r1, r3, 2
        wait  2
        vload v12, [0]
        vload v13, [16]
        vload v14, [32]
        vload v15, [48]

        set   r12, indices
        set   r13, 8            ; r13 is the size of a vertex
        load  r2, [64]          ; r2 is the address of the next batch's indices
        sub   r6, r1, r2
        min   r6, r6, batch     ; r6 is their size
        get   r12, r2, r6, 2

        set   r3, buffers       ; r3 is this batch's buffer
        set   r4, 0             ; r4 is its tag
        set   r5, 0             ; r5 is its number of vertices, and the first batch is empty

next_batch:
        xor   r7, r3, other     ; r7 to r9 are the same for the next batch
        xor   r8, r4, 1
        shr   r9, r6, 2
        wait  2

        set   r10, 0
        add   r11, r7, its_list ; That buffer's putl has already read this list.
        jeq   r6, r0, gather
next_entry:
        load  r14, [r10 + indices]
        mul   r14, r14, r13
        add   r14, r14, 64
        store r14, [r11]
        store r13, [r11 + 4]
        add   r11, r11, 8
        add   r10, r10, 4
        jlt   r10, r6, next_entry

gather: add   r11, r7, its_list
        getlf r7, r11, r9, r8   ; The fence lets that buffer's putl finish first.
        add   r2, r2, r6
        sub   r6, r1, r2
        min   r6, r6, batch
        get   r12, r2, r6, 2
        wait  r4

        set   r10, r3
        mul   r11, r5, r13
        add   r11, r11, r3
        jeq   r5, r0, scatter
next_vertex:
        vunpack v0, [r10]
        vsplat v1, v0, x
        vmul  v2, v1, v12
        vsplat v1, v0, y
        vmadd v2, v1, v13, v2
        vsplat v1, v0, z
        vmadd v2, v1, v14, v2
        vadd  v2, v2, v15
        vpack v2, [r10]
        add   r10, r10, 8
        jlt   r10, r11, next_vertex

scatter:
        add   r11, r3, its_list
        putl  r3, r11, r5, r4
        set   r3, r7
        set   r4, r8
        set   r5, r9
        jne   r5, r0, next_batch

        wait  0
        wait  1
        wait  2
        halt
