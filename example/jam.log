# Cart 1 stalls in the crossing for five seconds, and a queue builds behind it.
2027-01-07T08:15:00.000Z reserve DOCK-1 cart-1
2027-01-07T08:15:00.140Z hold DOCK-1 cart-1
2027-01-07T08:15:00.780Z release DOCK-1 cart-1
2027-01-07T08:15:00.800Z reserve WEST-2 cart-1
2027-01-07T08:15:00.900Z reserve NORTH cart-2
2027-01-07T08:15:00.940Z hold WEST-2 cart-1
2027-01-07T08:15:01.040Z hold NORTH cart-2
2027-01-07T08:15:01.300Z reserve DOCK-2 cart-3
2027-01-07T08:15:01.440Z hold DOCK-2 cart-3
2027-01-07T08:15:01.617Z release WEST-2 cart-1
2027-01-07T08:15:01.637Z reserve WEST-1 cart-1
2027-01-07T08:15:01.777Z hold WEST-1 cart-1
2027-01-07T08:15:01.791Z release NORTH cart-2
2027-01-07T08:15:01.811Z reserve CROSS cart-2
2027-01-07T08:15:01.951Z hold CROSS cart-2
2027-01-07T08:15:02.117Z release DOCK-2 cart-3
2027-01-07T08:15:02.137Z reserve WEST-2 cart-3
2027-01-07T08:15:02.277Z hold WEST-2 cart-3
2027-01-07T08:15:02.491Z release WEST-1 cart-1
2027-01-07T08:15:02.511Z reserve CROSS cart-1
2027-01-07T08:15:02.600Z reserve SOUTH cart-4
2027-01-07T08:15:02.739Z release CROSS cart-2
2027-01-07T08:15:02.740Z hold SOUTH cart-4
2027-01-07T08:15:02.759Z reserve EAST-1 cart-2
2027-01-07T08:15:02.879Z hold CROSS cart-1
2027-01-07T08:15:02.899Z hold EAST-1 cart-2
2027-01-07T08:15:02.991Z release WEST-2 cart-3
2027-01-07T08:15:03.011Z reserve WEST-1 cart-3
2027-01-07T08:15:03.100Z reserve NORTH cart-5
2027-01-07T08:15:03.151Z hold WEST-1 cart-3
2027-01-07T08:15:03.240Z hold NORTH cart-5
2027-01-07T08:15:03.500Z reserve DOCK-1 cart-6
2027-01-07T08:15:03.528Z release SOUTH cart-4
2027-01-07T08:15:03.539Z release EAST-1 cart-2
2027-01-07T08:15:03.548Z reserve CROSS cart-4
2027-01-07T08:15:03.640Z hold DOCK-1 cart-6
2027-01-07T08:15:03.902Z release WEST-1 cart-3
2027-01-07T08:15:03.922Z reserve CROSS cart-3
2027-01-07T08:15:03.954Z release NORTH cart-5
2027-01-07T08:15:03.974Z reserve CROSS cart-5
2027-01-07T08:15:04.280Z release DOCK-1 cart-6
2027-01-07T08:15:04.300Z reserve SOUTH cart-7
2027-01-07T08:15:04.300Z reserve WEST-2 cart-6
2027-01-07T08:15:04.440Z hold SOUTH cart-7
2027-01-07T08:15:04.440Z hold WEST-2 cart-6
2027-01-07T08:15:05.117Z release WEST-2 cart-6
2027-01-07T08:15:05.137Z reserve WEST-1 cart-6
2027-01-07T08:15:05.191Z release SOUTH cart-7
2027-01-07T08:15:05.200Z reserve NORTH cart-8
2027-01-07T08:15:05.211Z reserve CROSS cart-7
2027-01-07T08:15:05.277Z hold WEST-1 cart-6
2027-01-07T08:15:05.340Z hold NORTH cart-8
2027-01-07T08:15:05.991Z release WEST-1 cart-6
2027-01-07T08:15:06.000Z reserve SOUTH cart-9
2027-01-07T08:15:06.011Z reserve CROSS cart-6
2027-01-07T08:15:06.017Z release NORTH cart-8
2027-01-07T08:15:06.037Z reserve CROSS cart-8
2027-01-07T08:15:06.140Z hold SOUTH cart-9
2027-01-07T08:15:06.928Z release SOUTH cart-9
2027-01-07T08:15:06.948Z reserve CROSS cart-9
2027-01-07T08:15:08.079Z release CROSS cart-1
2027-01-07T08:15:08.099Z reserve EAST-1 cart-1
2027-01-07T08:15:08.219Z hold CROSS cart-4
2027-01-07T08:15:08.239Z hold EAST-1 cart-1
2027-01-07T08:15:08.859Z release CROSS cart-4
2027-01-07T08:15:08.879Z reserve EAST-1 cart-4
2027-01-07T08:15:08.999Z hold CROSS cart-3
2027-01-07T08:15:09.027Z release EAST-1 cart-1
2027-01-07T08:15:09.047Z reserve EAST-2 cart-1
2027-01-07T08:15:09.167Z hold EAST-1 cart-4
2027-01-07T08:15:09.187Z hold EAST-2 cart-1
2027-01-07T08:15:09.787Z release CROSS cart-3
2027-01-07T08:15:09.827Z release EAST-2 cart-1
2027-01-07T08:15:09.844Z release EAST-1 cart-4
2027-01-07T08:15:09.847Z reserve PACK cart-1
2027-01-07T08:15:09.927Z hold CROSS cart-5
2027-01-07T08:15:09.987Z hold PACK cart-1
2027-01-07T08:15:10.664Z release PACK cart-1
2027-01-07T08:15:10.678Z release CROSS cart-5
2027-01-07T08:15:10.698Z reserve EAST-1 cart-5
2027-01-07T08:15:10.818Z hold CROSS cart-7
2027-01-07T08:15:10.838Z hold EAST-1 cart-5
2027-01-07T08:15:11.606Z release CROSS cart-7
2027-01-07T08:15:11.626Z release EAST-1 cart-5
2027-01-07T08:15:11.626Z reserve EAST-1 cart-7
2027-01-07T08:15:11.746Z hold CROSS cart-6
2027-01-07T08:15:11.766Z hold EAST-1 cart-7
2027-01-07T08:15:12.406Z release EAST-1 cart-7
2027-01-07T08:15:12.497Z release CROSS cart-6
2027-01-07T08:15:12.517Z reserve EAST-1 cart-6
2027-01-07T08:15:12.637Z hold CROSS cart-8
2027-01-07T08:15:12.657Z hold EAST-1 cart-6
2027-01-07T08:15:13.351Z release CROSS cart-8
2027-01-07T08:15:13.371Z reserve EAST-1 cart-8
2027-01-07T08:15:13.445Z release EAST-1 cart-6
2027-01-07T08:15:13.465Z reserve EAST-2 cart-6
2027-01-07T08:15:13.491Z hold CROSS cart-9
2027-01-07T08:15:13.585Z hold EAST-1 cart-8
2027-01-07T08:15:13.605Z hold EAST-2 cart-6
2027-01-07T08:15:14.131Z release CROSS cart-9
2027-01-07T08:15:14.151Z reserve EAST-1 cart-9
2027-01-07T08:15:14.245Z release EAST-2 cart-6
2027-01-07T08:15:14.265Z reserve PACK cart-6
2027-01-07T08:15:14.336Z release EAST-1 cart-8
2027-01-07T08:15:14.405Z hold PACK cart-6
2027-01-07T08:15:14.476Z hold EAST-1 cart-9
2027-01-07T08:15:15.082Z release PACK cart-6
2027-01-07T08:15:15.153Z release EAST-1 cart-9
