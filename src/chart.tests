import ./parser

test "names can't add markup to the picture" {
  svg = draw(verdict.analyze(parser.parse("""
    part </title><script>
    surfaces <a> b&c
    cut '"> <a> from b&c 1 ±0
    need <a> to b&c 1 ±0 as <script>
    """)))
  expect not svg.contains("<script>") and not svg.contains("<a>") and svg.contains("b&amp;c")
}
