.sky { --zenith: #5fa8dc; --horizon: #d6ecee; --hills: #93b89c; --roofs: #6f8796; --cloud: #fff }
.sunny { --zenith: #3f9be6; --horizon: #c9ecfa }
.rainy { --zenith: #6b7b8e; --horizon: #b3bfc5; --hills: #7b968e; --roofs: #566676; --cloud: #909dad }
.heatwave { --zenith: #6fb0d4; --horizon: #ffdf9e; --hills: #cdb878; --roofs: #a3806a }
.windy { --zenith: #83abc6; --horizon: #ecd9b4; --hills: #b9ae84; --roofs: #8d8377 }
.frosty { --zenith: #8db4dd; --horizon: #f0f3fb; --hills: #e7eef6; --roofs: #8d9fbb }

#night-sky stop { stop-color: #0a1030 }
#night-sky stop + stop { stop-color: #2c3a78 }
#day-sky stop { stop-color: var(--zenith) }
#day-sky stop + stop { stop-color: var(--horizon) }
#twilight-sky stop { stop-color: #3d3f8c }
#twilight-sky stop + stop { stop-color: #dd7f86 }
#twilight-sky stop + stop + stop { stop-color: #ffc57a }
#halo stop { stop-color: #fff3c4; stop-opacity: 0.75 }
#halo stop + stop { stop-opacity: 0 }

.fades { transition: opacity var(--hour) linear }
.orbit { transition: transform var(--hour) linear }
.stars, .moon { fill: #f4f0dc }
.sun { fill: #fff2b8 }
.rainy .orbit, .rainy .stars { opacity: 0.3 }
.cloud { fill: var(--cloud) }
.hills { fill: var(--hills) }
.roofs { fill: var(--roofs) }

.falling { fill: none; stroke-linecap: round; animation: fall 0.5s linear infinite var(--motion) }
.rainy .falling { stroke: #d5e4f488; stroke-width: 1.3; stroke-dasharray: 16 74 }
.frosty .falling { stroke: #fffc; stroke-width: 3.5; stroke-dasharray: 0 90; animation-duration: 4s }
.windy .falling { stroke: #f1dfb577; stroke-width: 1.5; stroke-dasharray: 70 200; --period: 270px; animation-duration: 1s }

@keyframes fall { from { stroke-dashoffset: var(--period, 90px) } }
