founding
t............. r............. r..........trr r............r rtr..........r
r.........vvrr r............r r...r........r r........v...r r....v...rtrrr
rp...........r r...........tr r...........t. rt..........r. .rrrrrrrrrrrr.

war
trtrt......... r...r......... r............. r............. r.............
r............. rv.........vr. r...........pr r...v.t......r r..r......vrtr
r..p.........r r....p..r....r rprp.rrtp....r ...rtt..rtttpr .....rrrr..rr.

damp
t............. rt............ .r..t.v....... .pr........... .p..v.p..v..pr
rp...........r r....p.......r r............r r.p.p.t.....tr r....t......t.
rv........t.r. rr........tttr .t..........pr .rtt...prrp.p. ...rrrrr..rrr.

garden
t............. r..........vvr r............r r.trrv.......r rrt..........r
r......v.....r r............r r............r rtrt.......vvr r....t.t.....r
r..........ppr rr...........r .p...........r .pr..........r ..rrrrrrrrrrrr

cat
rrrrrrrrrrrrrr t............r t............r r............r rp...p......tr
o............r r............r rppr....t....r r..........vrr r............r
rr...........r r............r r............r r..........oPr rrrrrrrrrrrrrr
