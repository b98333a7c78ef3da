# Paddock radio

A UDP server that sends lists of ear tags to sorting gates over a slow radio, without going over
the radio's allowance in any rolling hour.
