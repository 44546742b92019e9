layer visible calibrated
layer uv calibrated
layer xray uncalibrated
layer detail calibrated
reference visible: 40 px = 1 cm
register uv to visible: scale 1/2
register visible to uv: scale 2.01
register xray to visible: shift 5 0
register detail to xray: scale 1/4
damage visible flaking: 0,0 80,0 80,80 0,80
damage visible flaking: 100,0 140,40 140,0 100,40
damage uv crack: 0,0 90,0 0,8
damage detail crack: 0,0 90,0 0,8
