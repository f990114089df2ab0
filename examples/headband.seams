sizes S M
fabric rib along 20% across 60%
piece band rib allowance 10

outline band S  a=0,0 b=420,0 notch=420,40 c=420,80 d=0,80 notch=0,40
outline band M  a=0,0 b=440,0 notch=440,45 c=440,80 d=0,80 notch=0,40

seam back band:a-d to band:b-c
finished band:a-b band:c-d
opening head needs 560 580 around band:a-b
