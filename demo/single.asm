; Multiplies each packed vertex by a matrix, with one buffer. It's right, but it sits idle while
; each chunk comes and goes. Main memory has the matrix's four columns, and then the vertices.

chunk = 512                     ; 64 vertices of 8 bytes

        set   r2, 64            ; r2 is this chunk's address in main memory
        get   r0, r0, r2, 0
        wait  0
        vload v12, [0]
        vload v13, [16]
        vload v14, [32]
        vload v15, [48]

next_chunk:
        sub   r5, r1, r2
        min   r5, r5, chunk     ; r5 is its size
        get   r0, r2, r5, 0
        wait  0

        set   r10, 0
next_vertex:
        vunpack v0, [r10]
        vsplat v1, v0, x
        vmul  v2, v1, v12
        vsplat v1, v0, y
        vmadd v2, v1, v13, v2
        vsplat v1, v0, z
        vmadd v2, v1, v14, v2
        vadd  v2, v2, v15
        vpack v2, [r10]
        add   r10, r10, 8
        jlt   r10, r5, next_vertex

        put   r0, r2, r5, 0
        wait  0
        add   r2, r2, r5
        jlt   r2, r1, next_chunk
        halt
