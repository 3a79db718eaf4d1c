// Pictures with haze.
import server/scenarios
import ./main { check_printed, draw, letters, porthole, target }

test "each copy is nearer to the haze's color, and the center has it" with scenarios {
  scene = """
    canvas 110 110 #2e2e2e
    opening rect 19,19 91,91
    haze #7a7a7a 30
    """
  picture = """
    ...........
    ...........
    ..EEEEEEE..
    ..EUUUUUE..
    ..EUhhhUE..
    ..EUhzhUE..
    ..EUhhhUE..
    ..EUUUUUE..
    ..EEEEEEE..
    ...........
    ...........
    """
  check_printed(scene, "poster --size 11 --samples 1", [picture])
}

test "a copy's front shapes fade with it, and the drawing's don't" with scenarios {
  scene = """
    haze #7a4130 40
    canvas 120 120 #2e2e2e
    rect 0,91 120,120 #3d5a6b
    opening rect 22,22 98,98
    front rect 72,52 113,73 #46786e
    """
  picture = """
    ....................................
    ....................................
    ......L6/L6/L6/L6/L6/L6/L6/L6/......
    ......L6/L6/L6/L6/L6/L6/L6/L6/......
    ......L6/L6/j=0j=0j=0j=0L6/L6/......
    ......L6/L6/j=0t@0t@0FxnFxnFxnFxn...
    ......L6/L6/j=0uC5gUFFxnFxnFxnFxn...
    ......L6/L6/mF=mF=mF=mF=L6/L6/......
    ......UPSUPSUPSUPSUPSUPSUPSUPS......
    =Zk=ZkUPSUPSUPSUPSUPSUPSUPSUPS=Zk=Zk
    =Zk=Zk=Zk=Zk=Zk=Zk=Zk=Zk=Zk=Zk=Zk=Zk
    =Zk=Zk=Zk=Zk=Zk=Zk=Zk=Zk=Zk=Zk=Zk=Zk
    """
  check_printed(scene, "poster --size 12 --samples 1", [picture], in_color: true)
}

test "a tilted copy fades into the haze" with scenarios {
  scene = """
    canvas 120 120 #7a7a7a
    rect -200,91 320,400 #6b6b6b
    haze #232323 35
    circle 101,22 19 #4f4f4f
    opening circle 60,60 47
    copy 42,2 114,44
    front rect 77,62 113,83 #646464
    """
  picture = """
    zzzzzzzzzOOz
    zzzzz\\\\zOOOO
    zzz\\\\\\\\\\\\OOO
    zz\\HH;HH\\\\Oz
    zz\\H0+3HH@zz
    z\\A7-%-;H@@z
    zRA73(3;dddz
    zzRA;>MMdddz
    zzRRAHHM\\\\zz
    kkkRRRRR\\kkk
    kkkkkRRkkkkk
    kkkkkkkkkkkk
    """
  check_printed(scene, "poster --size 12 --samples 1", [picture])
}

test "the copies that tracing leaps over count toward the haze" with scenarios {
  scene = """
    canvas 1000 1000 #232323
    opening rect 10,10 990,990
    haze #7a7a7a 1
    """
  picture = """
    &&&&&&&&&&&&
    &..........&
    &.77777777.&
    &.7BBBBBB7.&
    &.7BNNNNB7.&
    &.7BN``NB7.&
    &.7BN``NB7.&
    &.7BNNNNB7.&
    &.7BBBBBB7.&
    &.77777777.&
    &..........&
    &&&&&&&&&&&&
    """
  check_printed(scene, "poster --size 12 --samples 1", [picture])
}

test "a haze of 100 fills the opening, behind the front shapes" with scenarios {
  scene = """
    canvas 80 80 #2e2e2e
    rect 0,0 33,33 #4c4c4c
    opening rect 10,10 70,70
    front rect 52,32 80,48 #464646
    haze #484848 100
    """
  picture = """
    LLL.....
    LHHHHHH.
    LHHHHHH.
    .HHHHFFF
    .HHHHFFF
    .HHHHHH.
    .HHHHHH.
    ........
    """
  check_printed(scene, "poster --size 8 --samples 1", [picture])
}

// The middle of this picture is the point where the copies converge.
test "a haze of 0 changes nothing, and one of 1 does" with scenarios {
  command = each("poster", "poster --arms 2", "zoom --frames 3")
  pictures = ["", "haze gold 0", "haze gold 1"].map(line => {
    draw("{target}\n{line}", "{command} --size 25", 25, 25)
  })

  expect pictures[0] == pictures[1] and pictures[0] != pictures[2]
}

// At each of these sizes but the first, the middle sample is rounded a little off the center.
test "the middle pixel has the haze's color, however its position is rounded" with scenarios {
  scene = "{porthole}haze blue 1"
  command = each("poster", "poster --arms 1", "zoom --only 7")
  size = each(9, 11, 39)
  picture = letters(draw(scene, "{command} --size {size} --samples 1", size, size))
  expect picture.lines()[size / 2][size / 2] == 'B' and picture.count("B") == 1
}

test "a spiral's haze thickens along its arms" with scenarios {
  scene = """
    canvas 120 120 #232323
    polygon 0,91 120,91 120,120 0,120 #353535
    opening circle 60,60 41
    haze #7a7a7a 30
    front polygon 77,62 113,62 113,83 77,83 #303030
    """
  picture = """
    ####%$######
    ###'&$######
    ##*(?><:8###
    #,+B@PNL75##
    #--CS][KI33#
    #//E`ljWG11#
    #11GWmc90000
    #33SUac60000
    ##CEVWYL0000
    ##5FGIJL9000
    #55555678550
    555555675550
    """
  check_printed(scene, "poster --arms -2 --size 12 --samples 1", [picture])
}

// No sample is exactly on the edge of a copy, where a zoom may round to either side.
test "with no larger copy in view, a hazy zoom starts from the straight poster" with scenarios {
  scene = "canvas 100 100 red\nopening rect 26,26 74,74\nhaze navy 30"
  options = "--size 24 --samples 2"
  expect draw(scene, "zoom --only 0 {options}", 24, 24) == draw(scene, "poster {options}", 24, 24)
}

test "a tilted spiral's zoom clears as it nears, and comes back to its first frame" with scenarios {
  scene = """
    canvas 120 120 #232323
    polygon 0,91 120,91 120,120 0,120 #353535
    opening circle 60,60 41
    copy 49,17 103,48
    haze #7a7a7a 27
    front polygon 77,62 113,62 113,83 77,83 #303030
    """
  side_by_side = """
    #####$%0 ######## #()*+,##
    ###:;%&0 #01235## '()*+-.0
    #779;='' ./0EG660 &'>?A./0
    #56IM>00 --BRU700 %&=NQD00
    #BFTJ600 ,,MXE000 $HHUO=00
    #AADN,0* <;@KI;00 ##GFD40#
    #21?>=<+ ;::98765 5557DC55
    555/.=55 #)(98766 55555555
    """
  frames = [0, 9, 18].map(left => side_by_side.lines().map(row => row[left..left + 8]).join("\n"))
  command = "zoom --arms 1 --frames 3 --size 8 --samples 1"
  check_printed(scene, command, frames)
  check_printed(scene, "{command} --only 3", frames[..1])
}
