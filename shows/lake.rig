# The lake site, which can fire opener.fuse or either show in finale.fuse.

memory 64K
preroll 3s

channel 1..17 pins 32 gap 100ms

effect "gold comet"
effect "red peony" lift 2.2s stock 200
effect "white strobe" lift 2.2s stock 160
effect "blue crossette" lift 2.2s stock 160
effect "titanium salute" lift 1.5s stock 24
