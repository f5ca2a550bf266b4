#!/usr/bin/env python3
# Checks that every shape of network is built, searched and read within a fixed amount of work for
# each node and link. `stet eval --cost` counts the work, so a busy machine gets the same result.
#
# Comparing two sizes wouldn't do, since a search's work can double where it begins to share its
# levels among threads, and then stay there.
#
# It checks directed graphs, or the kinds that its arguments name.
import json
import subprocess
import sys

# At this size, reading the whole graph for each level is over the budget even for `layers`.
LINKS = 4_000_000

# A line continues from the one that it's indented under, and its work includes that one's.
LINES = """\
made = networks.make(each(Shape.all), {links}); made.node_count + made.links.size
  graph = Graph.{kind}(made.node_count, made.links); graph.node_count
    frontier.search(graph, [0], only: :push).node_count()
    answer = frontier.search(graph, [0]); answer.node_count()
      _ = answer.distances(); _ = answer.parents(); _ = answer.path_to(Node(graph.node_count - 1))
      answer.reached().size
    bounds = bounded.make_bounds(graph.node_count, none, {links} / 2, 0); bounds.targets.size
      frontier.search_within(graph, [0], bounds).node_count()
      frontier.search_within(graph, [0], Bounds {{ avoided: bounds.targets }}).node_count()
    frontier.search_within(graph, [0], Bounds {{}}, none, graph.node_count / 2).node_count()
    frontier.search_within(graph, [0], Bounds {{}}, none, 10).reached().size
    frontier.search_within(graph, [0], Bounds {{ max_hops: 2, avoided: [1] }}).reached().size
"""

# Each stage's name, its line, the line that it continues from, and its budget. That's about half
# as much again as the costliest shape takes.
STAGES = [
    ("building", 1, 0, 480),
    ("only pushing", 2, 1, 115),
    ("searching", 3, 1, 115),
    ("reading", 4, 3, 30),
    ("listing", 5, 3, 140),
    ("seeking targets", 7, 6, 115),
    ("avoiding nodes", 8, 6, 160),
    ("a large cap", 9, 1, 115),
]

# The last line's search is small on these shapes, so its whole budget is far below their size.
SMALL_SHAPES = ["road", "jumbled", "grid", "chain", "tangle", "island", "sparse"]
SMALL_BUDGET = 4500

# The line before it has a small cap, and so a fixed budget on every shape, even those with hubs.
# The costliest is `social`, whose start has 592 links to itself to read before any other.
CAPPED_BUDGET = 9000


def evaluate(lines):
    """Returns each line's cases, by shape."""
    command = ["stet", "eval", "src/bench/main.stet", "--cost", "--json", "--for", "10m"]
    output = subprocess.run(command, input=lines, stdout=subprocess.PIPE, text=True).stdout
    report = json.loads(output)["lines"]
    for line in report:
        assert line["outcome"] == "ran" and line["is_complete"] and line["cases"], line
        for case in line["cases"]:
            assert case["ending"] == "finished", case
    return [{case["choices"][0]: case for case in line["cases"]} for line in report]


is_within_budget = True
for kind in sys.argv[1:] or ["directed"]:
    cases = evaluate(LINES.format(kind=kind, links=LINKS))
    for shape, made in cases[0].items():
        size = int(made["results"][-1])
        for name, own, earlier, budget in STAGES:
            work = (cases[own][shape]["work"] - cases[earlier][shape]["work"]) / size
            verdict = "ok" if work <= budget else "TOO MUCH"
            print(f"{verdict}: {name}, {kind} {shape}: {work:.0f} of {budget} for each node and link")
            is_within_budget &= work <= budget

    for shape in cases[0]:
        work = cases[-2][shape]["work"] - cases[1][shape]["work"]
        verdict = "ok" if work <= CAPPED_BUDGET else "TOO MUCH"
        print(f"{verdict}: a small cap, {kind} {shape}: {work} of {CAPPED_BUDGET} in all")
        is_within_budget &= work <= CAPPED_BUDGET

    for shape in SMALL_SHAPES:
        work = cases[-1][shape]["work"] - cases[1][shape]["work"]
        verdict = "ok" if work <= SMALL_BUDGET else "TOO MUCH"
        print(f"{verdict}: a small search, {kind} {shape}: {work} of {SMALL_BUDGET} in all")
        is_within_budget &= work <= SMALL_BUDGET

sys.exit(0 if is_within_budget else 1)
