; Divides a gripper's opening, in r0, by ten. 205 / 2048 is close enough for any byte.
observe r0
assume r0 <= 100        ; The opening is a percentage.

        mulh r0, 205
        shr r0
        shr r0
        shr r0
