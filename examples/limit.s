; Limits a joint's signed speed, in r0, to the range from -100 to 100.
observe r0

        cmp r0, 100
        jle not_high
        mov r0, 100
not_high:
        cmp r0, -100
        jge done
        mov r0, -100
done:
