#!/usr/bin/env python3
"""Runs README.md's example of a regrouping, and checks what it says of the replies."""
import json
import os
import pathlib
import subprocess

from harness import ADMIN, serve

COMBINED = (
    '{"moved_students":[{"student_id":2,"from_team_id":1,"to_team_id":2}],'
    '"passed_drafts":[{"work_id":2,"from_team_id":1,"to_team_id":2}],'
    '"critiques":{"reassigned":[{"critique_id":1,"from_critic_id":3,"to_critic_id":4}],"unrepaired_ids":[]}}'
)

readme = (pathlib.Path(__file__).resolve().parent.parent / "README.md").read_text()

# It starts after the commands that build and start the server, since the harness does that.
example = readme[readme.index("    call() {"):readme.index("\n## Routes")]
before, shown, after = example.split("```")
commands = "\n".join(line for line in (before + after).splitlines() if line.startswith("    "))

with serve() as server:
    printed = subprocess.run(
        ["bash", "-e", "-c", commands.replace("127.0.0.1:8080", server.url)],
        env=dict(os.environ, ADMIN_TOKEN=ADMIN),
        stdout=subprocess.PIPE,
        text=True,
        check=True,
    ).stdout

*_, combined, portfolio = printed.splitlines()
assert combined == COMBINED, printed
assert json.loads(shown.removeprefix("json")) == json.loads(COMBINED)

portfolio = json.loads(portfolio)
teams = [(team["team_name"], team["left_at"] is not None) for team in portfolio["teams"]]
assert teams == [("Red", True), ("Green", False)], teams
works = [(work["title"], work["team_name"]) for work in portfolio["works"]["items"]]
assert works == [("Pears", "Red"), ("Plums", "Green")], works
assert [feedback["text"] for feedback in portfolio["feedback"]["items"]] == ["Bold lines"]
