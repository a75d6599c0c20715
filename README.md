# towerdelay
A multi-tap delay ring that keeps distant loudspeaker towers in time with the stage.
