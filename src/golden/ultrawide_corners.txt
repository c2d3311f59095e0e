300.0 0.0 0.0: [(0, 0), (-630, -2382), (-1080, -222), (3440, -222)]
300.0 50.0 0.0: [(0, 0), (0, -2382), (-1080, -480), (3440, -222)]
300.0 50.0 50.0: [(0, 0), (-630, -2563), (-1080, -403), (3440, -403)]
300.0 100.0 0.0: [(0, 0), (0, -2382), (-1080, -584), (3440, -222)]
300.0 100.0 50.0: [(0, 0), (0, -2563), (-1080, -584), (3440, -403)]
300.0 100.0 100.0: [(0, 0), (-630, -2744), (-1080, -584), (3440, -584)]
300.0 100.0 140.0: [(0, 0), (-630, -2744), (-1080, -584), (3440, -741)]
300.0 140.0 0.0: [(0, 0), (0, -2382), (-1080, -741), (3440, -222)]
300.0 140.0 50.0: [(0, 0), (0, -2563), (-1080, -741), (3440, -403)]
300.0 140.0 100.0: [(0, 0), (0, -2640), (-1080, -741), (3440, -480)]
300.0 140.0 140.0: [(0, 0), (-630, -2901), (-1080, -741), (3440, -741)]
350.0 0.0 0.0: [(0, 0), (-415, -2382), (-1080, -222), (3440, -222)]
350.0 50.0 0.0: [(0, 0), (0, -2382), (-1080, -480), (3440, -222)]
350.0 50.0 50.0: [(0, 0), (-415, -2563), (-1080, -403), (3440, -403)]
350.0 100.0 0.0: [(0, 0), (0, -2382), (-1080, -584), (3440, -222)]
350.0 100.0 50.0: [(0, 0), (0, -2563), (-1080, -584), (3440, -403)]
350.0 100.0 100.0: [(0, 0), (-415, -2744), (-1080, -584), (3440, -584)]
350.0 100.0 140.0: [(0, 0), (-415, -2744), (-1080, -584), (3440, -741)]
350.0 140.0 0.0: [(0, 0), (0, -2382), (-1080, -741), (3440, -222)]
350.0 140.0 50.0: [(0, 0), (0, -2563), (-1080, -741), (3440, -403)]
350.0 140.0 100.0: [(0, 0), (0, -2640), (-1080, -741), (3440, -480)]
350.0 140.0 140.0: [(0, 0), (-415, -2901), (-1080, -741), (3440, -741)]
400.0 0.0 0.0: [(0, 0), (-200, -2382), (-1080, -222), (3440, -222)]
400.0 0.0 50.0: [(0, 0), (-400, -2382), (-1080, -222), (3440, -480)]
400.0 0.0 100.0: [(0, 0), (-400, -2382), (-1080, -222), (3440, -584)]
400.0 0.0 140.0: [(0, 0), (-400, -2382), (-1080, -222), (3440, -741)]
400.0 50.0 0.0: [(0, 0), (0, -2382), (-1080, -480), (3440, -222)]
400.0 50.0 50.0: [(0, 0), (-200, -2563), (-1080, -403), (3440, -403)]
400.0 50.0 100.0: [(0, 0), (-400, -2563), (-1080, -403), (3440, -584)]
400.0 50.0 140.0: [(0, 0), (-400, -2563), (-1080, -403), (3440, -741)]
400.0 100.0 0.0: [(0, 0), (0, -2382), (-1080, -584), (3440, -222)]
400.0 100.0 50.0: [(0, 0), (0, -2563), (-1080, -584), (3440, -403)]
400.0 100.0 100.0: [(0, 0), (-200, -2744), (-1080, -584), (3440, -584)]
400.0 100.0 140.0: [(0, 0), (-400, -2640), (-1080, -480), (3440, -741)]
400.0 140.0 0.0: [(0, 0), (0, -2382), (-1080, -741), (3440, -222)]
400.0 140.0 50.0: [(0, 0), (0, -2563), (-1080, -741), (3440, -403)]
400.0 140.0 100.0: [(0, 0), (0, -2640), (-1080, -741), (3440, -480)]
400.0 140.0 140.0: [(0, 0), (-200, -2901), (-1080, -741), (3440, -741)]
500.0 0.0 0.0: [(0, 0), (230, -2382), (-1080, -222), (3440, -222)]
500.0 0.0 50.0: [(0, 0), (-400, -2382), (-1080, -222), (3440, -480)]
500.0 0.0 100.0: [(0, 0), (-400, -2382), (-1080, -222), (3440, -584)]
500.0 0.0 140.0: [(0, 0), (-400, -2382), (-1080, -222), (3440, -741)]
500.0 50.0 50.0: [(0, 0), (230, -2563), (-1080, -403), (3440, -403)]
500.0 50.0 100.0: [(0, 0), (-400, -2563), (-1080, -403), (3440, -584)]
500.0 50.0 140.0: [(0, 0), (-400, -2563), (-1080, -403), (3440, -741)]
500.0 100.0 100.0: [(0, 0), (230, -2744), (-1080, -584), (3440, -584)]
500.0 100.0 140.0: [(0, 0), (-400, -2640), (-1080, -480), (3440, -741)]
500.0 140.0 100.0: [(0, 0), (230, -2744), (-1080, -741), (3440, -584)]
500.0 140.0 140.0: [(0, 0), (230, -2901), (-1080, -741), (3440, -741)]
