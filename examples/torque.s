; Multiplies a motor's current, in r0, by its gain, in r1. The product's high byte goes in r2, and
; its low byte in r3.
observe r2, r3

        mov r2, r0
        mulh r2, r1
        mov r3, r0
        mul r3, r1
