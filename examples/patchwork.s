; One load takes its bytes from three stores and from memory. The first store's address comes late.
        .data 0x10 0xee 0xee 0xee 0xee 0xee 0xee 0xee 0xee
        div r1, r0, 1      ; zero, but not for 20 cycles
        set r2, 0x11111111
        set r3, 0x2222
        set r4, 0x33
        st1 [r1+0x16], r4
        st4 [0x10], r2
        st2 [0x13], r3
        ld8 r5, [0x10]
        st8 [0x20], r5
