// Matches paths against patterns such as `src/**/*.{png,svg}`.

pub module
