{"cliff":{"corners":[{"at":{"x":4000,"y":0},"is_sharp":false},{"at":{"x":3600,"y":1600},"is_sharp":false},{"at":{"x":3700,"y":3100},"is_sharp":false},{"at":{"x":4250,"y":4000},"is_sharp":false},{"at":{"x":3300,"y":4500},"is_sharp":false},{"at":{"x":3000,"y":6100},"is_sharp":false},{"at":{"x":3500,"y":7600},"is_sharp":false},{"at":{"x":5000,"y":8400},"is_sharp":false},{"at":{"x":5600,"y":7700},"is_sharp":true},{"at":{"x":6000,"y":8900},"is_sharp":false},{"at":{"x":7600,"y":9300},"is_sharp":false},{"at":{"x":8000,"y":10300},"is_sharp":false},{"at":{"x":7400,"y":11700},"is_sharp":false},{"at":{"x":8000,"y":13100},"is_sharp":false},{"at":{"x":8900,"y":13900},"is_sharp":true},{"at":{"x":9150,"y":15400},"is_sharp":false}]},"bolts":[{"id":0,"station":1600,"sling":"cm18"},{"id":1,"station":4700,"sling":"cm18"},{"id":2,"station":6250,"sling":"cm18"},{"id":3,"station":9700,"sling":"cm18"},{"id":4,"station":11700,"sling":"cm18"},{"id":5,"station":13400,"sling":"cm18"}],"kit":{"counts":[12,2,3,2,1]},"belay_x":5600}
{"cliff":{"corners":[{"at":{"x":8200,"y":0},"is_sharp":false},{"at":{"x":7900,"y":2200},"is_sharp":false},{"at":{"x":8300,"y":3900},"is_sharp":false},{"at":{"x":6200,"y":4300},"is_sharp":false},{"at":{"x":5700,"y":6200},"is_sharp":false},{"at":{"x":6600,"y":7900},"is_sharp":false},{"at":{"x":6400,"y":8600},"is_sharp":true},{"at":{"x":4100,"y":9000},"is_sharp":false},{"at":{"x":3700,"y":10800},"is_sharp":false},{"at":{"x":4700,"y":12000},"is_sharp":false},{"at":{"x":4500,"y":12900},"is_sharp":false},{"at":{"x":3000,"y":13300},"is_sharp":false},{"at":{"x":3200,"y":15300},"is_sharp":false}]},"bolts":[{"id":0,"station":1300,"sling":"cm18"},{"id":1,"station":3400,"sling":"cm18"},{"id":2,"station":4700,"sling":"cm18"},{"id":3,"station":7400,"sling":"cm18"},{"id":4,"station":8700,"sling":"cm18"},{"id":5,"station":11250,"sling":"cm18"}],"kit":{"counts":[12,2,3,2,1]},"belay_x":9600}
{"cliff":{"corners":[{"at":{"x":2300,"y":0},"is_sharp":false},{"at":{"x":1700,"y":2100},"is_sharp":false},{"at":{"x":2100,"y":4500},"is_sharp":false},{"at":{"x":3300,"y":6400},"is_sharp":false},{"at":{"x":4500,"y":7300},"is_sharp":false},{"at":{"x":5100,"y":6100},"is_sharp":true},{"at":{"x":5700,"y":7900},"is_sharp":false},{"at":{"x":7200,"y":8700},"is_sharp":false},{"at":{"x":7700,"y":7900},"is_sharp":false},{"at":{"x":8200,"y":9100},"is_sharp":false},{"at":{"x":9300,"y":9500},"is_sharp":false},{"at":{"x":9900,"y":8600},"is_sharp":true},{"at":{"x":10400,"y":10000},"is_sharp":false},{"at":{"x":11600,"y":10800},"is_sharp":false},{"at":{"x":11300,"y":12700},"is_sharp":false},{"at":{"x":11900,"y":14800},"is_sharp":false}]},"bolts":[{"id":0,"station":1400,"sling":"cm18"},{"id":1,"station":2700,"sling":"cm18"},{"id":2,"station":3800,"sling":"cm18"},{"id":3,"station":6400,"sling":"cm18"},{"id":4,"station":9500,"sling":"cm18"},{"id":5,"station":12600,"sling":"cm18"},{"id":6,"station":13800,"sling":"cm18"}],"kit":{"counts":[12,2,3,2,1]},"belay_x":4200}
{"cliff":{"corners":[{"at":{"x":3500,"y":0},"is_sharp":false},{"at":{"x":3000,"y":4000},"is_sharp":false},{"at":{"x":3900,"y":7000},"is_sharp":false},{"at":{"x":3200,"y":7600},"is_sharp":false},{"at":{"x":4000,"y":12000},"is_sharp":false},{"at":{"x":6000,"y":13500},"is_sharp":false},{"at":{"x":6500,"y":12600},"is_sharp":true},{"at":{"x":6900,"y":14000},"is_sharp":false},{"at":{"x":8500,"y":15000},"is_sharp":false},{"at":{"x":8100,"y":18500},"is_sharp":false},{"at":{"x":9300,"y":21000},"is_sharp":false},{"at":{"x":8500,"y":21500},"is_sharp":false},{"at":{"x":9700,"y":26000},"is_sharp":false},{"at":{"x":11500,"y":27500},"is_sharp":true},{"at":{"x":11900,"y":32000},"is_sharp":false}]},"bolts":[{"id":0,"station":744,"sling":"cm18"},{"id":1,"station":1479,"sling":"cm18"},{"id":2,"station":3224,"sling":"cm18"},{"id":3,"station":3783,"sling":"cm18"},{"id":4,"station":4600,"sling":"cm18"},{"id":5,"station":7530,"sling":"cm18"},{"id":6,"station":8568,"sling":"cm18"},{"id":7,"station":9361,"sling":"cm18"},{"id":8,"station":11215,"sling":"cm18"},{"id":9,"station":11752,"sling":"cm18"},{"id":10,"station":12512,"sling":"cm18"},{"id":11,"station":13443,"sling":"cm18"}],"kit":{"counts":[14,2,3,2,1]},"belay_x":5000}
{"cliff":{"corners":[{"at":{"x":5000,"y":0},"is_sharp":false},{"at":{"x":5000,"y":3000},"is_sharp":false},{"at":{"x":5000,"y":6000},"is_sharp":false},{"at":{"x":5000,"y":9000},"is_sharp":false},{"at":{"x":5000,"y":12000},"is_sharp":false},{"at":{"x":5000,"y":15000},"is_sharp":false}]},"bolts":[],"kit":{"counts":[12,2,3,2,1]},"belay_x":6500}
