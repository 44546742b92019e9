layer visible calibrated
layer xray calibrated
reference visible: 10 px = 1 cm
register xray to visible: scale 2
surface xray: 0,0 150,0 150,100 0,100
damage visible flaking: 0,0 60,0 60,40 0,40
damage visible loss: 270,0 330,0 330,100 270,100    # half is beyond the edge
