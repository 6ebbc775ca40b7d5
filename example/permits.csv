card,tenant
P1-1,Acme Legal
P1-2,Acme Legal
P1-3,Acme Legal
P1-4,Acme Legal
P1-5,Acme Legal
P2-1,Birch Dental
P2-2,Birch Dental
P2-3,Birch Dental
P2-4,Birch Dental
P2-5,Birch Dental
P3-1,Cobalt Labs
P3-2,Cobalt Labs
P3-3,Cobalt Labs
P3-4,Cobalt Labs
P3-5,Cobalt Labs
