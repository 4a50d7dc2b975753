; Counts 1,000 random numbers in 64 buckets, and looks at the first bucket after each one.
; A bucket's address takes a division, so later loads have to wait for it or guess.
; They seldom collide, so learning keeps forgetting the pair. Try other values of --patience.
        .data 0x200 0x6d 0x4e 0xc6 0x41  ; the generator's multiplier
        set r1, 1000
        set r2, 1
next:   ld4 r3, [0x200]
        mul r2, r2, r3
        add r2, r2, 12345
        shr r4, r2, 33
        rem r4, r4, 64
        shl r4, r4, 1
        ld2 r5, [r4+0x100]
        add r5, r5, 1
        st2 [r4+0x100], r5
        ld2 r6, [0x100]
        add r7, r7, r6
        sub r1, r1, 1
        bne r1, r0, next
