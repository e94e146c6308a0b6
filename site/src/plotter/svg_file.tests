import ../line/samples { points_at, tour_of }

test "the file has one closed path at the paper's real size, and its drawing time" {
  square = tour_of(points_at([(0, 0), (2000, 0), (2000, 2000), (0, 2000)]))
  plot = Plot(square) else panic("a square has no crossings")
  file = svg_file(plot, Machine { paper: :a4, pen: 9, speed: 30, acceleration: 100 })
  expect file.name == "smile-a4-13s.svg"
  expect file.text == """
    <?xml version="1.0" encoding="UTF-8"?>
    <svg xmlns="http://www.w3.org/2000/svg" width="210mm" height="297mm" viewBox="-333.33 -800.00 4666.67 6600.00">
      <title>A Smile in One Line</title>
      <desc>One closed line through 4 points, 0.4 m long, with no crossings. Estimated drawing time: 13 s, at 30 mm/s and 100 mm/s².</desc>
      <path fill="none" stroke="black" stroke-width="20.00" stroke-linejoin="round" d="M0 0L2000 0L2000 2000L0 2000Z"/>
    </svg>

    """
}

test "the drawing fits on every paper, with a centimeter to spare" (paper: machine.Paper) {
  expect paper.drawing_width + 20.0 <= paper.width
  expect paper.drawing_width * 1.25 + 20.0 <= paper.height
}
