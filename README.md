# wildpath
A Stet package that matches paths against patterns such as `src/**/*.{png,svg}`.
