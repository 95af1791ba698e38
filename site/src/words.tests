import ./rules/fixtures { plain }

expect score(-5 * plain.scales.full_marks() / 2, plain) == "−25.0"
expect score(-1, plain) == "0.0"
