// Pictures in which the canvas's color once showed through, and a gap in which it should.
// leaks.tests has generated scenes of the same kinds.
import server/scenarios
import ./main { check_printed }

// An image that's all #4c4c4c, like the shapes that cover these scenes.
fn all_wall(width: Int, height: Int) -> Text { ("L".repeat(width) + "\n").repeat(height) }

test "a zoom has no specks where two triangles meet one side of a third" with scenarios {
  scene = """
    canvas 1000 1000 #2e2e2e
    polygon 0,0 1000,0 1000,1000 #4c4c4c
    polygon 0,0 800,800 0,1000 #4c4c4c
    polygon 800,800 1000,1000 0,1000 #4c4c4c
    opening circle 500,500 80
    """
  check_printed(scene, "zoom --frames 4 --size 14", List.filled(4, all_wall(14, 14)))
}

test "there's no speck where the copies converge" with scenarios {
  scene = "canvas 100 100 #2e2e2e\nrect 0,0 100,100 #4c4c4c\nopening circle 50,50 30"
  size = each(9, 101)
  command = each("poster", "poster --arms 1", "zoom --only 7")
  check_printed(scene, "{command} --size {size}", [all_wall(size, size)])
}

test "without haze, the middle pixel has the color that's just to its right" with scenarios {
  scene = """
    canvas 90 90 #2e2e2e
    polygon 50,38 90,38 90,52 50,52 #525252
    polygon 0,0 41,0 41,90 0,90 #4c4c4c
    opening circle 45,45 27
    """
  picture = """
    LLLL.....
    LLLL.....
    LLLL.....
    LLLL.....
    LLLLRRRRR
    LLLL.....
    LLLL.....
    LLLL.....
    LLLL.....
    """
  check_printed(scene, "poster --size 9 --samples 1", [picture])
}

test "there's no line along the opening's edge" with scenarios {
  scene = "canvas 1280 720 #2e2e2e\nrect 0,0 1280,720 #4c4c4c\nopening rect 40,150 1090,620"
  check_printed(scene, "poster --size 16", [all_wall(16, 9)])
}

test "there's no line along the edge of an opening that its copy fills upside down" with scenarios {
  scene = """
    canvas 120 120 #2e2e2e
    rect 0,0 120,120 #4c4c4c
    opening rect 35,35 95,95
    copy 95,95 35,95
    """
  check_printed(scene, "poster --size 12 --samples 1", [all_wall(12, 12)])
}

test "a gap of one unit still shows on the largest canvas" with scenarios {
  scene = """
    canvas 999999 999999 #2e2e2e
    rect 0,0 55555,999999 #4c4c4c
    rect 55556,0 999999,999999 #4c4c4c
    opening rect 400000,400000 450000,450000
    """
  check_printed(scene, "poster --size 9 --samples 1", [".LLLLLLLL\n".repeat(9)])
}
