; An attempt at limit_fast.s that takes the sign from the wrong register.
observe r0

        mov r1, r0
        add r1, 100
        cmp r1, 200
        jls done
        shl r1
        sbc r0, r0
        and r0, 56
        add r0, 100
done:
