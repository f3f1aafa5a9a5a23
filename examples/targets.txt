# Each line has a target's name, its template, its stages' ranks and its largest allowed number.
windows  {major:16b}.{minor:16b}.{patch:16b}.{stage:1d}{number:3d}  alpha=1 beta=2 rc=3 final=9  max=65535
android  {major:0..209}{minor:2d}{patch:2d}{stage:1d}{number:2d}    alpha=1 beta=2 rc=3 final=9  max=2100000000
