????????????????????
???################?
???#??...#........#?
???#??...#........#?
???#??...#........#?
???#??...#........#?
???#??...#........#?
???#??...#..##....#?
???#.....#..##....#?
???#.....#..##..#.#?
???#.....#..##..#.#?
???#.....#..##..#.#?
???#.....#......#.#?
???#..##.#......#.#?
???#..##.#......#.#?
???###..##......#.#?
???#............#.#?
???#............#.#?
???#............#.#?
???#............#.#?
???#............#.#?
???#..............#?
???#...##...##....#?
???#...##...##....#?
???#...##...##....#?
???#...##...##....#?
???#...##...##....#?
???#...##...##....#?
???#...##...##.####?
???#...##...##.#?##?
???#...##...##.####?
???#...##...##....#?
???#...##...##....#?
???#...##...##....#?
???#...##...##....#?
???#...##...##....#?
???#..............#?
???#..............#?
???#......??......#?
???#......??......#?
???################?
