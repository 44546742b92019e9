# An oak panel, photographed three ways.
layer visible calibrated
layer uv calibrated
layer xray calibrated

reference visible: 400 px = 10 cm

register uv to visible: scale 2/3 then shift 12 -4.5
register xray to uv: rotate 90 then shift 900 0

damage visible flaking: 100,100 300,100 300,220 100,220
damage visible crack: 500,80 560,300 540,520 \
  546,520 566,300 504,80
damage uv flaking: 282,231.75 582,231.75 582,456.75 282,456.75
damage xray paint loss: 200,300 420,340 300,560
