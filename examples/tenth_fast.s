; The same as tenth.s, with one shift fewer. 103 / 1024 is only close enough up to 178.
observe r0
assume r0 < 179

        mulh r0, 103
        shr r0
        shr r0
