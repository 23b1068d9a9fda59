species,temp_c,loss_percent
pine,0,0.005
pine,20,0.025
pine,40,0.05
pine,55,0.045
pine,75,0.07
spruce,0,0.004
spruce,20,0.02
spruce,40,0.04
spruce,55,0.035
spruce,75,0.06
aspen,0,0.008
aspen,20,0.04
aspen,40,0.08
aspen,55,0.07
aspen,75,0.1
