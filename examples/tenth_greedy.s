; An attempt at tenth.s with no shifts. 26 / 256 isn't close enough for every percentage.
observe r0
assume r0 < 69

        mulh r0, 26
