; The same limit as limit.s, with one jump. r1 is scratch.
observe r0

        mov r1, r0
        add r1, 100     ; A speed in range is now from 0 to 200.
        cmp r1, 200
        jls done
        shl r0          ; The sign goes to the carry flag,
        sbc r0, r0      ; and from there to all of r0.
        and r0, 56
        add r0, 100     ; 156 is -100.
done:
