#!/usr/bin/env python3
"""Runs the built program on courses of 200 students and more, and compares all its groups and
reasons with a model's. The model goes by names and in rounds, where the program numbers everyone
and takes one application at a time."""
import collections
import csv
import os
import random
import subprocess


def run(*arguments):
    command = [os.environ["PROGRAM"], *arguments]
    return subprocess.run(command, check=True, capture_output=True, text=True, timeout=120).stdout


class Course:
    def __init__(self, seed, student_count, choice_count):
        rng = random.Random(seed)
        self.limit = {f"t{i}": rng.randint(4, 24) for i in range(student_count // 13)}
        projects = [f"p{i}" for i in range(student_count // 4)]
        self.owner = {p: rng.choice(list(self.limit)) for p in projects}
        self.places = {p: rng.randint(3, 8) for p in projects}
        self.minimum = {p: rng.randint(0, self.places[p]) for p in projects}
        appeal = {p: rng.random() ** 2 + 0.01 for p in projects}
        self.choices = {
            f"s{i}": sorted(projects, key=lambda p: rng.expovariate(appeal[p]))[:choice_count]
            for i in range(student_count)
        }
        self.ranks = {
            (self.owner[p], s): rng.randint(1, 8)
            for s in self.choices for p in self.choices[s] if rng.random() < 0.9
        }
        drawn = [("student", s) for s in self.choices] + [("project", p) for p in projects]
        rng.shuffle(drawn)
        self.lottery = drawn
        self.turn = {name: turn for turn, (_, name) in enumerate(drawn)}

    def save(self, folder):
        os.mkdir(folder)
        for name, header, rows in [
            ("supervisors", "supervisor,limit", self.limit.items()),
            ("projects", "project,supervisor,minimum,places",
             [(p, t, self.minimum[p], self.places[p]) for p, t in self.owner.items()]),
            ("choices", "student" + ",choice" * len(self.owner),
             [(s, *choices) for s, choices in self.choices.items()]),
            ("rankings", "supervisor,student,rank", [(*pair, r) for pair, r in self.ranks.items()]),
            ("lottery", "kind,name", self.lottery),
        ]:
            with open(f"{folder}/{name}.csv", "w", newline="") as file:
                csv.writer(file).writerows([header.split(","), *rows])

    def rank(self, project, student):
        return self.ranks.get((self.owner[project], student), 99)

    def match(self, closed):
        """In each round everyone applies to their best remaining choice, and each supervisor goes
        down their ranking and keeps whoever fits."""
        left = {s: [p for p in choices if p not in closed] for s, choices in self.choices.items()}
        while True:
            asking = [s for s in left if left[s]]
            groups, load = collections.defaultdict(list), collections.Counter()
            for s in sorted(asking, key=lambda s: (self.rank(left[s][0], s), self.turn[s])):
                p = left[s][0]
                if len(groups[p]) < self.places[p] and load[self.owner[p]] < self.limit[self.owner[p]]:
                    groups[p].append(s)
                    load[self.owner[p]] += 1
                else:
                    left[s].pop(0)
            if sum(load.values()) == len(asking):
                return groups

    def place(self):
        applicants = collections.Counter(p for choices in self.choices.values() for p in choices)
        closed = []
        while True:
            groups = self.match(set(closed))
            short = [p for p in self.owner if p not in closed and len(groups[p]) < self.minimum[p]]
            if not short:
                return groups, closed
            hopeless = [p for p in short
                        if self.minimum[p] > min(applicants[p], self.limit[self.owner[p]])]
            first = hopeless or [p for p in short if groups[p]] or short
            closed.append(max(first, key=lambda p: (self.minimum[p] - len(groups[p]), self.turn[p])))

    def report(self, groups, closed):
        unplaced = sorted(set(self.choices).difference(*groups.values()))
        sections = [
            (f"{p} ({self.owner[p]}): {len(groups[p])} of {self.places[p]} places", sorted(groups[p]))
            for p in sorted(self.owner) if p not in closed
        ]
        sections += [("Closed, in this order:", closed)] if closed else []
        sections += [("Without a place:", unplaced)] if unplaced else []
        total = len(self.choices)
        sections += [(f"Placed {total - len(unplaced):,} of {total:,} students.", [])]
        return "\n".join("\n  ".join([heading, *names]) + "\n" for heading, names in sections)

    def reason(self, groups, closed, student, project):
        if project in closed:
            return f"It was closed, as its group was below the minimum of {self.minimum[project]}."
        owner = self.owner[project]
        if len(groups[project]) == self.places[project]:
            winners, start = groups[project], "It is full. Everyone on it"
        else:
            winners = [s for p in groups if self.owner[p] == owner for s in groups[p]]
            start = (f"{owner} has reached their limit of {len(winners)} students across all "
                     "their projects. Everyone they took")
        if all(self.rank(project, s) < self.rank(project, student) for s in winners):
            return f"{start} was ranked above you."
        return f"{start} was ranked above you, or tied with you and ahead in the lottery."

    def letter(self, groups, closed, student):
        outcome, reasons = "You have no place on any project that you chose.", ""
        for number, p in enumerate(self.choices[student], 1):
            if student in groups[p]:
                outcome = f"You have a place on {p} with {self.owner[p]}, your choice {number}."
                break
            reasons += f"  Choice {number}, {p}: {self.reason(groups, closed, student, p)}\n"
        return f"Private: for {student}\n{outcome}\n{reasons}"


def check(seed, student_count, choice_count):
    course, folder = Course(seed, student_count, choice_count), f"course{seed}"
    course.save(folder)
    groups, closed = course.place()
    printed = run("place", folder, "--letters", f"letters{seed}")
    assert printed == course.report(groups, closed), f"the groups of {folder} differ"
    for student in course.choices:
        with open(f"letters{seed}/{student}.txt") as file:
            assert file.read() == course.letter(groups, closed, student), f"{folder}: {student}"


for seed, choice_count in enumerate([1, 2, 3, 5, 5, 8, 12, 50]):
    check(seed, 200, choice_count)
check(100, 1000, 8)
