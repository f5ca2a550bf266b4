#!/usr/bin/env python3
# Checks that every shape of network is built, searched and read within a fixed amount of work for
# each node and link. `stet eval --cost` counts the work, so a busy machine gets the same result.
#
# Comparing two sizes wouldn't do, since a search's work can double where it begins to share its
# levels among threads, and then stay there.
#
# It checks directed graphs, or the kinds that its arguments name.
import json
import subprocess
import sys
from dataclasses import dataclass

# At this size, reading the whole graph for each level is over the budget even for `layers`.
LINKS = 4_000_000


@dataclass
class Stage:
    """A line for `stet eval`, which continues from the stage that it comes `after`.

    A budget is for the stage's own work, and is either `per_item`, which is for each node and link,
    or `in_all`. It holds on the `shapes` that are named, or else on every shape.
    """

    name: str
    after: str | None
    line: str
    per_item: int | None = None
    in_all: int | None = None
    shapes: list[str] | None = None


def stages_for(kind):
    """A stage has to follow the one that it continues from, or another that leads back to that."""
    within = "frontier.search_within(graph, [0], "

    # A budget for each item is about half as much again as the costliest shape takes.
    return [
        Stage("making links", None,
              f"made = networks.make(each(Shape.all), {LINKS}); made.node_count + made.links.size"),
        Stage("building", "making links",
              f"graph = Graph.{kind}(made.node_count, made.links); graph.node_count", per_item=480),
        Stage("only pushing", "building",
              "frontier.search(graph, [0], only: :push).node_count()", per_item=115),
        Stage("searching", "building",
              "answer = frontier.search(graph, [0]); answer.node_count()", per_item=115),
        Stage("reading", "searching",
              "_ = answer.distances(); _ = answer.parents(); "
              "_ = answer.path_to(Node(graph.node_count - 1))", per_item=30),
        Stage("listing", "searching", "answer.reached().size", per_item=140),
        Stage("making bounds", "building",
              f"bounds = bounded.make_bounds(graph.node_count, none, {LINKS} / 2, 0); "
              "bounds.targets.size"),
        Stage("seeking targets", "making bounds", within + "bounds).node_count()", per_item=115),
        Stage("avoiding nodes", "making bounds",
              within + "Bounds { avoided: bounds.targets }).node_count()", per_item=160),
        Stage("a large cap", "building",
              within + "Bounds {}, none, graph.node_count / 2).node_count()", per_item=115),
        # A small cap has a fixed budget on every shape, even those with hubs. The costliest is
        # `social`, whose start has 592 links to itself to read before any other.
        Stage("a small cap", "building",
              within + "Bounds {}, none, 10).reached().size", in_all=9000),
        # Two hops make a small search on these shapes, so its whole budget is far below their size.
        Stage("a small search", "building",
              within + "Bounds { max_hops: 2, avoided: [1] }).reached().size", in_all=4500,
              shapes=["road", "jumbled", "grid", "chain", "tangle", "island", "sparse"]),
    ]


def lines_of(stages):
    """Indents each stage's line under the one that it continues from."""
    lines, path = [], [None]
    for stage in stages:
        depth = path.index(stage.after)
        path[depth + 1:] = [stage.name]
        lines.append("  " * depth + stage.line + "\n")
    return "".join(lines)


def evaluate(stages):
    """Returns the cases by stage and then by shape. A case's work includes that of its `after`."""
    command = ["stet", "eval", "src/bench/main.stet", "--cost", "--json", "--for", "10m"]
    lines = lines_of(stages)
    output = subprocess.run(command, input=lines, stdout=subprocess.PIPE, text=True).stdout
    cases = {}
    for stage, line in zip(stages, json.loads(output)["lines"], strict=True):
        assert line["outcome"] == "ran" and line["is_complete"] and line["cases"], line
        for case in line["cases"]:
            assert case["ending"] == "finished", case
        cases[stage.name] = {case["choices"][0]: case for case in line["cases"]}
    return cases


def check(stage, kind, shape, cases):
    """Prints a verdict, and returns whether the stage kept to its budget."""
    work = cases[stage.name][shape]["work"] - cases[stage.after][shape]["work"]
    if stage.per_item:
        work /= int(cases["making links"][shape]["results"][-1])
        budget, unit = stage.per_item, "for each node and link"
    else:
        budget, unit = stage.in_all, "in all"
    verdict = "ok" if work <= budget else "TOO MUCH"
    print(f"{verdict}: {stage.name}, {kind} {shape}: {work:.0f} of {budget} {unit}")
    return work <= budget


is_within_budget = True
for kind in sys.argv[1:] or ["directed"]:
    stages = stages_for(kind)
    cases = evaluate(stages)
    for stage in stages:
        if stage.per_item or stage.in_all:
            for shape in stage.shapes or cases["making links"]:
                is_within_budget &= check(stage, kind, shape, cases)

sys.exit(0 if is_within_budget else 1)
