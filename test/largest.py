#!/usr/bin/env python3
"""Regroups a project that's at every quota, in ways that touch all of its drafts and critiques."""
import os
import subprocess
import time

from harness import serve

STUDENTS, WORKS, CRITIQUES = 500, 2000, 5

# Of each work. It can be up to 490, but the rows then take two minutes to add.
MAKERS = int(os.environ.get("MAKERS", 10))


def run_sql(statements):
    command = ["psql", os.environ["DATABASE_URL"], "-q", "-v", "ON_ERROR_STOP=1", "-c", statements]
    subprocess.run(command, check=True)


def timed(server, method, path, body=None, **options):
    began = time.monotonic()
    answer = server.ok(method, path, body, **options)
    print(f"{time.monotonic() - began:6.2f} s  {method} {path}")
    return answer


def start_project(server, rosters):
    teams = [{"name": f"{at:03}" + "🎨" * 97, "student_ids": ids} for at, ids in enumerate(rosters)]
    added = timed(server, "POST", "/projects", {"name": "Still life", "teams": teams})
    return added["id"], added["team_ids"]


def fill_with_drafts(project, team, makers):
    """It would take minutes to add these through the routes."""
    run_sql(f"""
        insert into work (project_id, team_id, started_by, title, body)
        select {project}, {team}, {makers[0]} + n % {len(makers)}, 'Pears', repeat('é', 4000)
        from generate_series(1, {WORKS}) n;
        insert into maker select id, unnest(array{makers}) from work where project_id = {project};
        analyze work, maker, critique""")


def check_drafts(server, students, token):
    makers, others = students[:MAKERS], students[MAKERS:]
    project, (home, away) = start_project(server, [makers, others])
    fill_with_drafts(project, home, makers)
    refusal = server.call("POST", f"/projects/{project}/works", {"title": "More"}, token)
    assert refusal[1]["code"] == "project_full", refusal

    report = timed(server, "POST", f"/projects/{project}/dissolve", {"team_id": home})
    assert [draft["to_team_id"] for draft in report["passed_drafts"]] == [away] * WORKS
    assert len(timed(server, "GET", f"/projects/{project}/works", token=token)["items"]) == 100


def check_critiques(server, students, token):
    makers, rest = students[:MAKERS], students[MAKERS:]
    critics, others = rest[:CRITIQUES], rest[CRITIQUES:]
    project, (home, critical, _) = start_project(server, [makers, critics, others])
    fill_with_drafts(project, home, makers)
    run_sql(f"""
        update work set submitted_at = now() where project_id = {project};
        insert into critique (project_id, work_id, critic_id)
        select {project}, id, unnest(array{critics}) from work where project_id = {project};
        analyze work, maker, critique""")

    both = {"team_id": critical, "into_team_id": home}
    repairs = timed(server, "POST", f"/projects/{project}/combine", both)["critiques"]
    assert len(repairs["reassigned"]) == WORKS * CRITIQUES and not repairs["unrepaired_ids"]
    assert {repair["to_critic_id"] for repair in repairs["reassigned"]} == set(others)

    portfolio = timed(server, "GET", f"/students/{makers[0]}/portfolio", token=token)
    assert len(portfolio["works"]["items"]) == 100 and portfolio["works"]["next"]


def check_quota_of_one_student(server, students, token):
    project, teams = start_project(server, [[student] for student in students])
    path, longest = f"/projects/{project}/works", {"title": "🎨" * 100, "body": "🎨" * 4000}
    for _ in range(100):
        server.ok("POST", path, longest, token)
    assert server.call("POST", path, longest, token)[1]["code"] == "too_many"
    assert len(timed(server, "GET", path, token=token)["items"]) == 100
    assert len(timed(server, "GET", f"/projects/{project}")["teams"]) == len(teams)
    timed(server, "POST", f"/teams/{teams[0]}/feedback", {"text": "🎨" * 4000})


with serve() as server:
    students = [server.enroll(f"Student {n}") for n in range(STUDENTS)]
    refusal = server.call("POST", "/people", {"name": "One more", "role": "student"})
    assert refusal[1]["code"] == "class_full", refusal

    token = server.token_for(students[0])
    check_drafts(server, students, token)
    check_critiques(server, students, token)
    check_quota_of_one_student(server, students, token)
