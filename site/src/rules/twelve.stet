// The twelve sheets. plan.stet says how to read a plan, and method.stet how to read a method.

pub data Standard { title: Text, notes: List<Text>, plan: Text, method: Text }

pub const the_twelve: List<Standard> = [
  Standard {
    title: "General Arrangement",
    notes: [
      "The vessel is not rated for jumping.",
      "Open a sluice to the basin. Both will proceed to the dashed line.",
      "Then sail into the harbor. There is no hurry.",
    ],
    plan: """
      ...AAAAA........
      ...............#
      ...............#
      ...............#
      ..............##
      ...........___##
      ........########
      ........########
      ........########
      ........########
      ...1....########
      """,
    method: "@A >>>>>>>>",
  },
  Standard {
    title: "Order of Works",
    notes: [
      "A basin comes down by as much as the ship goes up. This is not a defect.",
      "The sluice may be aimed at either basin. The higher one will be worth more later.",
    ],
    plan: """
      ........BBB.....
      ................
      ................
      ................
      ................
      ...............#
      ............___#
      ...........#####
      ...AAA.....#####
      ...........#####
      ...........#####
      ...........#####
      ...........#####
      ......##########
      ......##########
      ......##########
      ..1...##########
      """,
    method: ">>> @A >>>>> @B >>",
  },
  Standard {
    title: "The Ships Behind",
    notes: [
      "The whole convoy is expected. Take the helm of each ship in turn.",
      "The second ship gets what the first has left.",
      "A drop of 3 m is within tolerance. Secure the crockery.",
    ],
    plan: """
      .....AAAA.......
      ................
      ................
      ................
      ................
      ...............#
      ...............#
      ..............##
      ..............##
      ...........___##
      .........#######
      .........#######
      .2..1....#######
      """,
    method: "@A >>>>>vv>> 2 >>> @A >>>>>>>",
  },
  Standard {
    title: "Gravel",
    notes: [
      "The basin will not lift both. The gravel is not optional.",
      "A sluice may be opened to another ship. The leader has height to spare.",
      "Bring both alongside the quay first. A ship keeps its level only until it sails.",
    ],
    plan: """
      .......AAA......
      ................
      ................
      ................
      ................
      ................
      ................
      ................
      #..............#
      #..............#
      #...........___#
      #.........######
      ##........######
      ##........######
      ##........######
      ##........######
      ##.2..1...######
      """,
    method: "@A >>> 2 >>> @A >>> 1 @2 >>> 2 >>>",
  },
  Standard {
    title: "Headroom",
    notes: [
      "A sluice needs a clear view. The rock has been asked to move.",
      "It is possible to be too high. A low basin is provided for the purpose.",
    ],
    plan: """
      .......##.......
      ....BB.##.......
      .......##.CC....
      .......##.......
      .......##.......
      ......####......
      ......####......
      ......####...___
      ......####..####
      ......####..####
      ......####..####
      ............####
      ............####
      ......##########
      ......##########
      AA....##########
      ......##########
      ...1..##########
      """,
    method: "@B >> @A >>>>> @C >>>",
  },
  Standard {
    title: "Fair Shares",
    notes: [
      "Two basins were ordered for three ships. The estimate was described as competitive.",
      "Height that has been lent may be asked for again.",
    ],
    plan: """
      .........BB.....
      ................
      ................
      .....AA.........
      ................
      ................
      ................
      ...............#
      ...............#
      ............___#
      ...........#####
      ...........#####
      ...........#####
      .......#########
      .......#########
      3.2.1..#########
      """,
    method: "@A >> 2 >> @A >>>>>> @B 3 >>>>>> @1 >>>> @2 >> 2 >> 1 >> @B >>>>",
  },
  Standard {
    title: "Controlled Descent",
    notes: [
      "Sail off the ledge. This is the approved procedure.",
      "Open the sluice on the way down. Earlier is better than afterward.",
      "The fall may be held for inspection. It is only a drawing.",
    ],
    plan: """
      .1..............
      ####............
      ####............
      ####............
      ####............
      ####............
      ####............
      ####...........#
      ####........___#
      ####......######
      ####.AAAAA######
      ####......######
      ####......######
      """,
    method: ">>> @A >>>>>>vv>>",
  },
  Standard {
    title: "Low Bridge",
    notes: [
      "The bridge was built to another drawing.",
      "The basin must pass under the girder. There is nowhere low enough to stand, so do not stand.",
      "Watch the dashed line, and keep your nerve.",
    ],
    plan: """
      .....===========
      .1...AAAAA==....
      ####......==....
      ####............
      ####............
      ####............
      ####.........___
      ####......######
      ####......######
      ####......######
      ####......######
      ####......######
      ####......######
      """,
    method: ">>>vvvv @A >>>>>>vv>>>",
  },
  Standard {
    title: "Counterweight",
    notes: [
      "The harbor is indoors. The basins are on back order.",
      "Two ships are too high and one is too low. On average, the convoy has arrived.",
    ],
    plan: """
      .3.1............
      #####...........
      #####...........
      #####...........
      #..............#
      #..............#
      #___..........##
      #####.........##
      #####.........##
      #####.........##
      #####........###
      #####........###
      #####........###
      #####.......####
      #####....2..####
      """,
    method: "2 <<<< 1 >> @2 3 >>>> @2 @1 << 1 << 2 <v<",
  },
  Standard {
    title: "Short Span",
    notes: [
      "The basin is three ships too short. The supplier regrets this.",
      "Nothing in the regulations says that a vessel may fall only once.",
    ],
    plan: """
      #...............
      #.1..AA.........
      #####..........#
      #####.......___#
      #####.....######
      #####.....######
      #####.....######
      #####.....######
      #####.....######
      #####.....######
      #####.....######
      #####.....######
      """,
    method: ">>>>> @A > @A > @A >>>",
  },
  Standard {
    title: "Under and Over",
    notes: [
      "The convoy has to descend by one meter. The route is indirect.",
      "Whoever goes first should take the basin well down. Whoever follows should bring some height.",
    ],
    plan: """
      .........==.....
      .........==BB...
      .........==.....
      .........==.....
      .........==.....
      .........==.....
      .........==.....
      .....======.....
      2.1..AAAA==.....
      ####.....==...__
      ####.....==..###
      ####.........###
      ####.........###
      ####.........###
      ####.....#######
      ####.....#######
      ####.....#######
      ####.....#######
      """,
    method: ">>vvvvvv @A >>>>>v>>> 2 >>>> @1 >>>>>v>>> @B @1 >> 1 >>",
  },
  Standard {
    title: "The Summit",
    notes: [
      "Four vessels, five basins, one mountain. The figures have been checked.",
      "Nobody has said why the gravel is wanted up there.",
      "Kindly leave the basins as you would not wish to find them.",
    ],
    plan: """
      ..AA.....DDEE...
      ................
      ................
      ................
      .....BBCC.......
      ................
      ................
      .............___
      ............####
      ............####
      ............####
      .........#######
      .....1...#######
      ....###..#######
      ....###..#######
      ....###..#######
      4.3.###2.#######
      """,
    method: "> 3 @A > 4 > @A >>>>> 1 @3 2 @C >>>> 1 >>>>> 3 >v @B >>>v>>>> "
      + "4 @B >>>>> @D 3 @D @E 2 @E >>>> 1 @3 >>> 3 >> 4 >v>",
  },
]
