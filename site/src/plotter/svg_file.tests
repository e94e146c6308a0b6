import ../line/samples { points_at, tour_of }

test "the file has one closed path at the paper's real size, and its drawing time" {
  square = tour_of(points_at([(0, 0), (2000, 0), (2000, 2000), (0, 2000)]))
  plot = Plot(square) else panic("a square has no crossings")
  file = svg_file(plot, Machine { paper: :a4, pen: 9, speed: 30, acceleration: 100 })
  expect file.name == "smile-a4-13s.svg"
  expect file.text == """
    <?xml version="1.0" encoding="UTF-8"?>
    <svg xmlns="http://www.w3.org/2000/svg" width="210mm" height="297mm" viewBox="-333.33 -800.00 4666.67 6600.00">
      <title>A Smile in One Line</title>
      <desc>One closed line through 4 points, 0.4 m long, with no crossings. Estimated drawing time: 13 s, at 30 mm/s and 100 mm/s².</desc>
      <path fill="none" stroke="black" stroke-width="20.00" stroke-linejoin="round" d="M0 0L2000 0L2000 2000L0 2000Z"/>
    </svg>

    """
}

test "each paper has its own size, with the sheet in its middle" {
  (paper, size, view_box, pen) = each(
    (machine.Paper.a5, `width="148mm" height="210mm"`, "-312.50 -781.25 4625.00 6562.50", "12.50"),
    (machine.Paper.a4, `width="210mm" height="297mm"`, "-333.33 -800.00 4666.67 6600.00", "8.89"),
    (
      machine.Paper.letter,
      `width="215.9mm" height="279.4mm"`,
      "-398.89 -604.44 4797.78 6208.89",
      "8.89",
    ),
    (machine.Paper.a3, `width="297mm" height="420mm"`, "-284.62 -730.77 4569.23 6461.54", "6.15"),
  )

  triangle = tour_of(points_at([(2000, 4010), (1010, 990), (3030, 1000)]))
  text = svg_file(Plot(triangle) else panic("a triangle has no crossings"), Machine { paper }).text
  expect text.contains("{size} viewBox=\"{view_box}\"") and text.contains("stroke-width=\"{pen}\"")
}

test "the drawing fits on every paper, with a centimeter to spare" (paper: machine.Paper) {
  expect sheet_width * paper.unit + 20_000 <= paper.width
  expect sheet_height * paper.unit + 20_000 <= paper.height
}
