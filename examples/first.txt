layer visible calibrated
layer uv calibrated
reference visible: 10 px = 1 cm
register uv to visible: scale 2
damage visible flaking: 0,0 60,0 60,40 0,40
damage uv flaking: 15,0 45,0 45,20 15,20
