import ../rules/plan { read_plan }
import ./reading { words }

expect words(fixtures(read_plan(".._\n..#\n1.#"))).has("HARBOR 2 m")
