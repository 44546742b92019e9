layer visible calibrated
layer uv calibrated
layer xray calibrated
reference visible: 10 px = 1 cm
tolerance: 0.05 cm
register uv to visible: fit
register visible to xray: scale 2    # written backwards
landmark top left nail: visible 10,20 uv 0,0 xray 5,10
landmark top right nail: visible 210,20 uv 100,0 xray 105,10
landmark knot: visible 212,220 uv 100,100
landmark signature: visible 10,220 uv 0,100
damage uv loss: 0,0 50,0 50,50 0,50
damage xray loss: 60,60 80,60 80,80 60,80
