#!/usr/bin/env python3
"""A class works, two tutors regroup it, and a student comes and goes, all at once and through two
copies of the server."""
import random
from concurrent.futures import ThreadPoolExecutor

from harness import serve

STUDENTS, TEAMS, ROUNDS = 90, 15, 10


def attempt(server, method, path, body, **options):
    """A regrouping may rightly get a request refused, but nothing may fail in another way."""
    status, answer = server.call(method, path, body, **options)
    assert status < 300 or answer.get("code") in ("no_such_team", "no_critic"), (path, status, answer)


def work(server, student, token):
    """Returns the ids of what the student submitted."""
    submitted = []
    for turn in range(ROUNDS):
        draft = server.ok("POST", "/projects/1/works", {"title": "Pears"}, token)["id"]
        if turn % 2 == 0:
            server.ok("POST", f"/works/{draft}/submit", {"version": 1}, token)
            server.ok("PUT", f"/works/{draft}/mark", {"mark": student})
            attempt(server, "POST", f"/works/{draft}/critiques", {})
            submitted.append(draft)
    return submitted


def regroup(server, students, seed):
    chance = random.Random(seed)
    for _ in range(2 * ROUNDS):
        team = chance.choice(server.ok("GET", "/projects/1")["teams"])
        move = {"student_id": chance.choice(students), "team_id": team["id"]}
        attempt(server, "POST", "/projects/1/move", move)


def come_and_go(servers, student, token):
    """Each copy of the server has to know at once what the other has recorded."""
    for _ in range(ROUNDS):
        draft = servers[0].ok("POST", "/projects/1/works", {"title": "Figs"}, token)["id"]
        servers[1].ok("POST", f"/students/{student}/leave", {})
        assert servers[0].ok("GET", f"/works/{draft}")["team_id"] is None
        assert servers[0].refusal("GET", "/projects/1", token=token) == "403 has_left"
        assert servers[0].refusal("POST", "/projects/1/works", {"title": "Figs"}, token) == "403 has_left"
        servers[1].ok("POST", f"/students/{student}/return", {})


with serve() as first, serve(1) as second:
    servers = [first, second]
    students = [first.enroll(f"Student {n}") for n in range(STUDENTS)]
    tokens = {student: first.token_for(student) for student in students}
    teams = [{"name": f"Team {n}", "student_ids": students[n::TEAMS]} for n in range(TEAMS)]
    first.ok("POST", "/projects", {"name": "Still life", "teams": teams})
    wanderer = first.enroll("Wanderer")

    with ThreadPoolExecutor(STUDENTS + len(servers) + 1) as pool:
        wandering = pool.submit(come_and_go, servers, wanderer, first.token_for(wanderer))
        tutors = [pool.submit(regroup, server, students, seed) for seed, server in enumerate(servers)]
        working = {
            student: pool.submit(work, servers[student % 2], student, tokens[student])
            for student in students
        }
    for tutor in tutors:
        tutor.result()
    wandering.result()

    teams = second.ok("GET", "/projects/1")["teams"]
    seats = [(student, team["id"]) for team in teams for student in team["student_ids"]]
    assert sorted(student for student, _ in seats) == students + [wanderer]
    team_of = dict(seats)

    works = {found["id"]: found for found in second.list_all("/projects/1/works")}
    for student, result in working.items():
        for submitted in result.result():
            assert (works[submitted]["maker_ids"], works[submitted]["mark"]) == ([student], student)
    assert len(works) == (STUDENTS + 1) * ROUNDS
    for found in works.values():
        assert found["submitted_at"] or found["team_id"] == team_of[found["maker_ids"][0]]
    for critique in second.list_all("/projects/1/critiques"):
        assert team_of[critique["critic_id"]] != team_of[works[critique["work_id"]]["maker_ids"][0]]
