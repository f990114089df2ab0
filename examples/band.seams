# A headband whose outlines are in band.dxf. That also has a size XL, which isn't declared here.
sizes S M
fabric rib along 20% across 60%
piece head_band rib allowance 10

corners HEAD_BAND S a=0.00,0.00 b=420.00,0.00 c=420.00,80.00 d=0.00,80.00
skip LABEL

seam back head_band:a-d to head_band:b-c
finished head_band:a-b head_band:c-d
opening head needs 560 580 around head_band:a-b
