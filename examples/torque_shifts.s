; The same product as torque.s, by shifting and adding.
observe r2, r3

        mov r2, 0
        mov r3, r1
        shr r3
        jnc bit_0
        add r2, r0
bit_0:  ror r2
        ror r3
        jnc bit_1
        add r2, r0
bit_1:  ror r2
        ror r3
        jnc bit_2
        add r2, r0
bit_2:  ror r2
        ror r3
        jnc bit_3
        add r2, r0
bit_3:  ror r2
        ror r3
        jnc bit_4
        add r2, r0
bit_4:  ror r2
        ror r3
        jnc bit_5
        add r2, r0
bit_5:  ror r2
        ror r3
        jnc bit_6
        add r2, r0
bit_6:  ror r2
        ror r3
        jnc bit_7
        add r2, r0
bit_7:  ror r2
        ror r3
