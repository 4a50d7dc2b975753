; Each round writes a message through a pointer that's slow to work out, and has two loads after it.
; One always reads that message, and the other never does. Only learning treats both of them right.
        .data 0x40 7
        set r1, 1000
        set r2, 0x100
round:  mul r3, r2, 1
        mul r3, r3, 1
        mul r3, r3, 1
        st4 [r3], r1       ; the message
        ld1 r4, [0x40]     ; never near it, and the next round's pointer depends on this
        add r2, r4, 0xf9
        ld2 r5, [0x100]    ; always its first half
        add r6, r6, r5
        sub r1, r1, 1
        bne r1, r0, round
