#!/usr/bin/env python3
"""Regroups, joins and leaves projects that are at every quota, in ways that touch all of their drafts and critiques."""
import os
import subprocess
import time

from harness import serve

STUDENTS, WORKS, CRITIQUES = 500, 2000, 5

# Of each work. It can be up to 490, but the rows then take two minutes to add.
MAKERS = int(os.environ.get("MAKERS", 10))

# How many full projects the last student to join finds with critiques on hold.
PROJECTS = int(os.environ.get("PROJECTS", 2))

# Every project that the checks have started so far, oldest first.
project_ids = []


def run_sql(statements):
    command = ["psql", os.environ["DATABASE_URL"], "-q", "-v", "ON_ERROR_STOP=1", "-c", statements]
    subprocess.run(command, check=True)


def timed(server, method, path, body=None, **options):
    began = time.monotonic()
    answer = server.ok(method, path, body, **options)
    print(f"{time.monotonic() - began:6.2f} s  {method} {path}")
    return answer


def start_project(server, rosters):
    teams = [{"name": f"{at:03}" + "🎨" * 97, "student_ids": ids} for at, ids in enumerate(rosters)]
    added = timed(server, "POST", "/projects", {"name": "Still life", "teams": teams})
    project_ids.append(added["id"])
    return added["id"], added["team_ids"]


def fill_with_drafts(project, team, makers):
    """It would take minutes to add these through the routes."""
    run_sql(f"""
        insert into work (project_id, team_id, started_by, title, body)
        select {project}, {team}, {makers[0]} + n % {len(makers)}, 'Pears', repeat('é', 4000)
        from generate_series(1, {WORKS}) n;
        insert into maker select id, unnest(array{makers}) from work where project_id = {project};
        analyze work, maker, critique""")


def fill_with_critiques(project, team, makers, critics):
    fill_with_drafts(project, team, makers)
    run_sql(f"""
        update work set submitted_at = now() where project_id = {project};
        insert into critique (project_id, work_id, critic_id)
        select {project}, id, unnest(array{critics}) from work where project_id = {project};
        analyze work, maker, critique""")


def check_last_to_join(server, students):
    """All but one of each work's critics are on its team. Returns the newcomer, who takes one."""
    makers, critics = students[:MAKERS], students[-CRITIQUES:]
    for _ in range(PROJECTS):
        project, (home, _) = start_project(server, [students[:-1], students[-1:]])
        fill_with_critiques(project, home, makers, critics)

    token = server.token_for(critics[0])
    held = timed(server, "GET", f"/projects/{project}/critiques", token=token)["items"]
    assert [critique["is_on_hold"] for critique in held] == [True] * 100
    path = f"/critiques/{held[0]['id']}/feedback"
    assert server.refusal("POST", path, {"text": "Perfect"}, token) == "409 on_hold"

    added = timed(server, "POST", "/people", {"name": "The last", "role": "student"})
    repairs = added["critiques"]
    assert [repair["to_critic_id"] for repair in repairs["reassigned"]] == [added["id"]] * WORKS * PROJECTS
    assert len(repairs["unrepaired_ids"]) == WORKS * (CRITIQUES - 2) * PROJECTS

    path = f"/critiques/{repairs['reassigned'][0]['critique_id']}/feedback"
    timed(server, "POST", path, {"text": "🎨" * 4000}, token=server.token_for(added["id"]))
    return added["id"]


def check_drafts(server, students, token):
    makers, others = students[:MAKERS], students[MAKERS:]
    project, (home, away) = start_project(server, [makers, others])
    fill_with_drafts(project, home, makers)
    path = f"/projects/{project}/works"
    assert server.refusal("POST", path, {"title": "More"}, token) == "409 project_full"

    report = timed(server, "POST", f"/projects/{project}/dissolve", {"team_id": home})
    assert [draft["to_team_id"] for draft in report["passed_drafts"]] == [away] * WORKS
    assert len(timed(server, "GET", path, token=token)["items"]) == 100


def check_critiques(server, students, token):
    makers, rest = students[:MAKERS], students[MAKERS:]
    critics, others = rest[:CRITIQUES], rest[CRITIQUES:]
    project, (home, critical, _) = start_project(server, [makers, critics, others])
    fill_with_critiques(project, home, makers, critics)

    both = {"team_id": critical, "into_team_id": home}
    repairs = timed(server, "POST", f"/projects/{project}/combine", both)["critiques"]
    assert len(repairs["reassigned"]) == WORKS * CRITIQUES and not repairs["unrepaired_ids"]
    assert {repair["to_critic_id"] for repair in repairs["reassigned"]} == set(others)

    listed = timed(server, "GET", f"/projects/{project}/critiques")["items"]
    assert [critique["is_on_hold"] for critique in listed] == [False] * 100

    portfolio = timed(server, "GET", f"/students/{makers[0]}/portfolio", token=token)
    assert len(portfolio["works"]["items"]) == 100 and portfolio["works"]["next"]


def check_quota_of_one_student(server, students, token):
    project, teams = start_project(server, [[student] for student in students])
    path, longest = f"/projects/{project}/works", {"title": "🎨" * 100, "body": "🎨" * 4000}
    for _ in range(100):
        server.ok("POST", path, longest, token)
    assert server.refusal("POST", path, longest, token) == "409 too_many"
    assert len(timed(server, "GET", path, token=token)["items"]) == 100
    assert len(timed(server, "GET", f"/projects/{project}")["teams"]) == len(teams)
    timed(server, "POST", f"/teams/{teams[0]}/feedback", {"text": "🎨" * 4000})


def check_leaving(server, students):
    """The last student to join has a critique of every work in the first projects, and wrote one."""
    left = timed(server, "POST", f"/students/{students[-1]}/leave", {})["projects"]
    assert [report["project_id"] for report in left] == project_ids
    held = sum(len(report["critiques"]["unrepaired_ids"]) for report in left[:PROJECTS])
    assert held == WORKS * (CRITIQUES - 1) * PROJECTS - 1

    assert server.refusal("POST", "/people", {"name": "One more", "role": "student"}) == "409 class_full"

    returned = timed(server, "POST", f"/students/{students[-1]}/return", {})["projects"]
    for report in returned[:PROJECTS]:
        assert len(report["critiques"]["unrepaired_ids"]) == WORKS * (CRITIQUES - 2)


def check_shelving(server, students, token):
    project, (home, _) = start_project(server, [students[:1], students[1:]])
    fill_with_drafts(project, home, students[:1])
    shelved = timed(server, "POST", f"/students/{students[0]}/leave", {})["projects"][-1]
    assert [draft["to_team_id"] for draft in shelved["passed_drafts"]] == [None] * WORKS
    timed(server, "GET", f"/students/{students[0]}/portfolio", token=token)
    passed = timed(server, "POST", f"/students/{students[0]}/return", {})["projects"][-1]
    assert [draft["from_team_id"] for draft in passed["passed_drafts"]] == [None] * WORKS


def check_crediting(server, students):
    """A tutor credits the whole class on one draft of a full project."""
    makers, others = students[:MAKERS], students[MAKERS:]
    project, (home, away) = start_project(server, [makers, others])
    fill_with_drafts(project, home, makers)
    path = f"/projects/{project}/works?limit=2"
    draft, untouched = server.ok("GET", path)["items"]

    for student in others[:-1]:
        server.ok("POST", f"/works/{draft['id']}/makers", {"student_id": student})
    timed(server, "POST", f"/works/{draft['id']}/makers", {"student_id": others[-1]})

    credited, second = server.ok("GET", path)["items"]
    assert credited["maker_ids"] == students and second == untouched
    assert credited["team_id"] == (away if len(others) > len(makers) else home)


def check_passing(server, students):
    """Half of the class is on each of two teams, and all of it made a draft of a full project."""
    halves = [students[:STUDENTS // 2], students[STUDENTS // 2:]]
    project, (home, away) = start_project(server, halves)
    fill_with_drafts(project, home, students[:MAKERS])
    path = f"/projects/{project}/works?limit=2"
    first = server.ok("GET", path)["items"][0]["id"]
    run_sql(f"insert into maker select {first}, unnest(array{students[MAKERS:]})")

    draft, untouched = server.ok("GET", path)["items"]
    timed(server, "POST", f"/works/{first}/pass", {"team_id": away})
    passed, second = server.ok("GET", path)["items"]
    assert passed == dict(draft, team_id=away, team_name=passed["team_name"]) and second == untouched


def check_former_teammates(server, students):
    """All but five of the eligible have been on the works' team, and everyone on 500 that have ended."""
    makers, rest = students[:MAKERS], students[MAKERS:]
    critics, others = rest[:CRITIQUES], rest[CRITIQUES:]
    strangers = others[-CRITIQUES:]
    project, (home, critical, _) = start_project(server, [makers, critics, others])
    fill_with_critiques(project, home, makers, critics[1:])
    run_sql(f"""
        with ended as (
          insert into team (project_id, name) select {project}, n from generate_series(1, 500) n returning id)
        insert into departure (student_id, team_id) select unnest(array{students}), id from ended;
        insert into departure (student_id, team_id)
        select unnest(array{others[:-CRITIQUES]}::bigint[]), {home};
        analyze team, departure""")

    both = {"team_id": critical, "into_team_id": home}
    reassigned = timed(server, "POST", f"/projects/{project}/combine", both)["critiques"]["reassigned"]
    assert len(reassigned) == WORKS * (CRITIQUES - 1)
    assert {repair["to_critic_id"] for repair in reassigned} == set(strangers)

    work = server.ok("GET", f"/projects/{project}/works?limit=1")["items"][0]["id"]
    assert timed(server, "POST", f"/works/{work}/critiques", {})["critic_id"] in strangers


with serve() as server:
    students = [server.enroll(f"Student {n}") for n in range(STUDENTS - 1)]
    students.append(check_last_to_join(server, students))
    assert server.refusal("POST", "/people", {"name": "One more", "role": "student"}) == "409 class_full"

    token = server.token_for(students[0])
    check_drafts(server, students, token)
    check_critiques(server, students, token)
    check_quota_of_one_student(server, students, token)
    check_leaving(server, students)
    check_shelving(server, students, token)
    check_crediting(server, students)
    check_passing(server, students)
    check_former_teammates(server, students)
