#!/usr/bin/env python3
"""Runs the built program on courses of 200 students and more, and compares all its groups,
reasons, vacancies and published places with a model's, through several publications. The model goes
by names and in rounds, where the program numbers everyone and takes one application at a time."""
import collections
import copy
import csv
import os
import random
import subprocess


def run(*arguments):
    command = [os.environ["PROGRAM"], *arguments]
    return subprocess.run(command, check=True, capture_output=True, text=True, timeout=120).stdout


class Course:
    def __init__(self, seed, student_count, choice_count):
        rng = random.Random(seed)
        self.limit = {f"t{i}": rng.randint(4, 24) for i in range(student_count // 13)}
        projects = [f"p{i}" for i in range(student_count // 4)]
        self.owner = {p: rng.choice(list(self.limit)) for p in projects}
        self.places = {p: rng.randint(3, 8) for p in projects}
        self.minimum = {p: rng.randint(0, self.places[p]) for p in projects}
        appeal = {p: rng.random() ** 2 + 0.01 for p in projects}
        self.choices = {
            f"s{i}": sorted(projects, key=lambda p: rng.expovariate(appeal[p]))[:choice_count]
            for i in range(student_count)
        }
        self.ranks = {
            (self.owner[p], s): rng.randint(1, 8)
            for s in self.choices for p in self.choices[s] if rng.random() < 0.9
        }
        drawn = [("student", s) for s in self.choices] + [("project", p) for p in projects]
        rng.shuffle(drawn)
        self.lottery = drawn
        self.turn = {name: turn for turn, (_, name) in enumerate(drawn)}
        self.published, self.withdrawn = {}, []

    def change(self, rng):
        """Some students leave, some choose again and some arrive. The organizer releases some
        places, and promises others wherever they fit."""
        count, projects = len(self.choices) // 10, list(self.owner)
        self.withdrawn += rng.sample(list(self.present().choices), count)
        for s in rng.sample(list(self.published), count):
            del self.published[s]
        late = [f"s{len(self.choices) + i}" for i in range(count)]
        for s in late:
            self.turn[s] = len(self.lottery)
            self.lottery.append(("student", s))
        waiting = [s for s in self.present().choices if s not in self.published]
        for s in late + rng.sample(waiting, count):
            self.choices[s] = rng.sample(projects, 4)
            self.ranks.update({(self.owner[p], s): rng.randint(1, 8) for p in self.choices[s]})
        for s in rng.sample(late + waiting, count // 2):
            p, rest = rng.choice(self.choices[s]), self.present().rest()
            if rest.places[p] > 0 and rest.limit[self.owner[p]] > 0:
                self.published[s] = p

    def present(self):
        course = copy.copy(self)
        course.choices = {s: ps for s, ps in self.choices.items() if s not in self.withdrawn}
        course.published = {s: p for s, p in self.published.items() if s not in self.withdrawn}
        return course

    def rest(self):
        """The students without a published place, on the places and limits that remain."""
        course = copy.copy(self)
        course.choices = {s: ps for s, ps in self.choices.items() if s not in self.published}
        course.places, course.limit = dict(self.places), dict(self.limit)
        for p in self.published.values():
            course.places[p] -= 1
            course.limit[self.owner[p]] -= 1
        return course

    def save(self, folder):
        os.makedirs(folder, exist_ok=True)
        for name, header, rows in [
            ("supervisors", "supervisor,limit", self.limit.items()),
            ("projects", "project,supervisor,minimum,places",
             [(p, t, self.minimum[p], self.places[p]) for p, t in self.owner.items()]),
            ("choices", "student" + ",choice" * len(self.owner),
             [(s, *choices) for s, choices in self.choices.items()]),
            ("rankings", "supervisor,student,rank", [(*pair, r) for pair, r in self.ranks.items()]),
            ("lottery", "kind,name", self.lottery),
            ("published", "student,project", self.published.items()),
            ("withdrawn", "student", [(s,) for s in self.withdrawn]),
        ]:
            if not rows:
                continue
            with open(f"{folder}/{name}.csv", "w", newline="") as file:
                csv.writer(file).writerows([header.split(","), *rows])

    def rank(self, project, student):
        return self.ranks.get((self.owner[project], student), 99)

    def match(self, closed):
        """In each round everyone applies to their best remaining choice, and each supervisor goes
        down their ranking and keeps whoever fits."""
        left = {s: [p for p in choices if p not in closed] for s, choices in self.choices.items()}
        while True:
            asking = [s for s in left if left[s]]
            groups, load = collections.defaultdict(list), collections.Counter()
            for s in sorted(asking, key=lambda s: (self.rank(left[s][0], s), self.turn[s])):
                p = left[s][0]
                if len(groups[p]) < self.places[p] and load[self.owner[p]] < self.limit[self.owner[p]]:
                    groups[p].append(s)
                    load[self.owner[p]] += 1
                else:
                    left[s].pop(0)
            if sum(load.values()) == len(asking):
                return groups

    def place_round(self):
        groups, closed = self.rest().place(never_close=set(self.published.values()))
        for s, p in self.published.items():
            groups[p].append(s)
        return groups, closed

    def place(self, never_close):
        applicants = collections.Counter(p for choices in self.choices.values() for p in choices)
        closed = []
        while True:
            groups = self.match(set(closed))
            short = [p for p in self.owner if p not in closed and len(groups[p]) < self.minimum[p]]
            short = [p for p in short if p not in never_close]
            if not short:
                return groups, closed
            hopeless = [p for p in short
                        if self.minimum[p] > min(applicants[p], self.limit[self.owner[p]])]
            first = hopeless or [p for p in short if groups[p]] or short
            closed.append(max(first, key=lambda p: (self.minimum[p] - len(groups[p]), self.turn[p])))

    def report(self, groups, closed):
        unplaced = sorted(set(self.choices).difference(*groups.values()))
        sections = [
            (f"{p} ({self.owner[p]}): {len(groups[p])} of {self.places[p]} places"
             + f", below its minimum of {self.minimum[p]}" * (len(groups[p]) < self.minimum[p]),
             sorted(groups[p]))
            for p in sorted(self.owner) if p not in closed
        ]
        sections += [("Closed, in this order:", closed)] if closed else []
        sections += [("Without a place:", unplaced)] if unplaced else []
        total = len(self.choices)
        sections += [(f"Placed {total - len(unplaced):,} of {total:,} students.", [])]
        return "\n".join("\n  ".join([heading, *names]) + "\n" for heading, names in sections)

    def reason(self, groups, closed, student, project):
        owner = self.owner[project]
        taken = [s for p in groups if self.owner[p] == owner for s in groups[p]]
        if project in closed:
            line = f"It was closed, as its group was below the minimum of {self.minimum[project]}."
            if self.limit[owner] - len(set(taken) - {student}) < self.minimum[project]:
                line += f" {owner}'s overall limit leaves too little room to run it."
            return line
        standing = lambda s: (self.rank(project, s), self.turn[s])
        is_full, is_at_limit = len(groups[project]) == self.places[project], len(taken) == self.limit[owner]
        reached = (f"{owner} has reached their limit of {len(taken)} students "
                   "across all their projects. Everyone they took")
        for applies, winners, start in [
            (is_full and is_at_limit, taken, f"It is full, and {reached}"),
            (is_full, groups[project], "It is full. Everyone on it"),
            (is_at_limit, taken, reached),
        ]:
            if not applies or any(standing(s) >= standing(student) for s in winners):
                continue
            if all(self.rank(project, s) < self.rank(project, student) for s in winners):
                return f"{start} was ranked above you."
            return f"{start} was ranked above you, or tied with you and ahead in the lottery."
        if student in self.published:
            return "You are keeping your published place."
        return "It has no room for you, because published places are kept."

    def letter(self, groups, closed, student):
        outcome, reasons = "You have no place on any project that you chose.", ""
        for number, p in enumerate(self.choices[student], 1):
            if student in groups[p]:
                outcome = f"You have a place on {p} with {self.owner[p]}, your choice {number}."
                break
            reasons += f"  Choice {number}, {p}: {self.reason(groups, closed, student, p)}\n"
        return f"Private: for {student}\n{outcome}\n{reasons}"

    def vacancies(self, groups, closed):
        text = ""
        for owner in sorted(self.limit):
            projects = sorted(p for p in self.owner if self.owner[p] == owner)
            unused, lines = self.limit[owner] - sum(len(groups[p]) for p in projects), ""
            for p in projects:
                free = min(unused, self.places[p] - len(groups[p]))
                if p not in closed and free > 0:
                    lines += f"  {p}: {free} free\n"
                if p in closed and free >= self.minimum[p]:
                    lines += f"  {p}: {free} free, needs {self.minimum[p]} to run\n"
            text += f"{owner} can take {unused} more:\n{lines}" if lines else ""
        return text or "No vacancies.\n"


def check_round(course, folder, name):
    """Returns the places that were published."""
    groups, closed = course.place_round()
    assert run("vacancies", folder) == course.vacancies(groups, closed), f"{name}: vacancies"
    for command in "place", "publish":
        letters = f"{name}-{command}"
        printed = run(command, folder, "--letters", letters)
        assert printed == course.report(groups, closed), f"{letters}: the groups differ"
        assert len(os.listdir(letters)) == len(course.choices), f"{letters}: the count differs"
        for s in course.choices:
            with open(f"{letters}/{s}.txt") as file:
                assert file.read() == course.letter(groups, closed, s), f"{letters}: {s}"
    places = sorted([s, p] for p in groups for s in groups[p])
    with open(f"{folder}/published.csv", newline="") as file:
        assert list(csv.reader(file)) == [["student", "project"], *places], f"{name}: published.csv"
    return dict(places)


def check(seed, student_count, choice_count):
    course, folder = Course(seed, student_count, choice_count), f"course{seed}"
    rng = random.Random(seed)
    for number in range(3):
        course.save(folder)
        course.published = check_round(course.present(), folder, f"{folder}-round{number}")
        course.change(rng)


for seed, choice_count in enumerate([1, 2, 3, 5, 5, 8, 12, 50]):
    check(seed, 200, choice_count)
check(100, 1000, 8)
