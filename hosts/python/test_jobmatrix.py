"""Reads the package's text with PyYAML, and expands it without any of the package's code."""

import contextlib
import io
import itertools
import math
import pathlib
import random
import re
import unittest

import yaml
from stet_jobmatrix import Matrix, MatrixCount, Problem, Unwritable, Value, plan, to_yaml, write


def to_value(plain):
    return {bool: Value.bool, int: Value.int, str: Value.text}[type(plain)](plain)


def to_jobs(jobs):
    return [{name: to_value(value) for name, value in job.items()} for job in jobs]


def written(jobs, limit=256, **choices):
    return write(to_jobs(jobs), limit, **choices)


def strictly_equal(a, b):
    return type(a) is type(b) and a == b


def loosely_equal(a, b):
    """Compares as the expressions of GitHub Actions do."""

    def number(value):
        try:
            return float(value or 0)
        except ValueError:
            return math.nan

    if isinstance(a, str) and isinstance(b, str):
        return a.upper() == b.upper()
    return number(a) == number(b)


def expand(matrix, equal):
    axes = {name: values for name, values in matrix.items() if name not in ("exclude", "include")}

    def matches(combination, entry):
        return all(equal(combination[name], value) for name, value in entry.items() if name in axes)

    exclusions = matrix.get("exclude", [])
    assert all(entry and set(entry) <= set(axes) for entry in exclusions)
    originals = [c for c in product(**axes) if not any(matches(c, entry) for entry in exclusions)]
    jobs = [dict(combination) for combination in originals]
    for entry in matrix.get("include", []):
        targets = [i for i, combination in enumerate(originals) if matches(combination, entry)]
        for i in targets:
            jobs[i].update({name: value for name, value in entry.items() if name not in axes})
        if not targets:
            jobs.append(entry)
    return jobs


def product(**axes):
    if not axes:
        return []
    return [dict(zip(axes, values)) for values in itertools.product(*axes.values())]


def identity(job):
    return repr(sorted(job.items()))


def words(alphabet, longest):
    """Returns every word of these characters that begins with a digit."""
    every = (itertools.product(alphabet, repeat=size) for size in range(1, longest + 1))
    return ["".join(word) for word in itertools.chain(*every) if word[0].isdigit()]


# PyYAML reads version 1.1. These are the numbers without a sign in the core schema of 1.2.
NUMBER_IN_1_2 = re.compile(r"0o[0-7]+|0x[0-9a-fA-F]+|[0-9]+(\.[0-9]*)?([eE][-+]?[0-9]+)?")


def is_text_in_both_versions(word):
    tag = yaml.resolver.Resolver().resolve(yaml.ScalarNode, word, (True, False))
    return tag.endswith(":str") and not NUMBER_IN_1_2.fullmatch(word)


def is_misread_by_a_lax_reader(word):
    return NUMBER_IN_1_2.fullmatch(word.replace("_", "").lower()) or re.fullmatch(
        r"0_*[bB][01_]+|0_*[oOxX]_+|[0-9]{4}-[0-9]{1,2}-[0-9]{1,2}", word
    )


class WriterTest(unittest.TestCase):
    def check(self, jobs, limit=256, **choices):
        """Checks the text for these jobs, and returns its matrices."""
        text = written(jobs, limit, **choices)
        matrices = [document["matrix"] for document in yaml.safe_load_all(text)]
        for equal in (strictly_equal, loosely_equal):
            expanded = [expand(matrix, equal) for matrix in matrices]
            self.assertTrue(all(1 <= len(part) <= limit for part in expanded), text)
            found = sorted(identity(job) for part in expanded for job in part)
            self.assertEqual(found, sorted({identity(job) for job in jobs}), text)
        return matrices

    def test_awkward_texts_read_back_as_names_and_values(self):
        texts = [
            *["", " ", "a ", " a", "3.10", "010", "0x1F", "1e3", "1_000", "1:30", ".inf", "-", "~"],
            *["No", "ON", "y", "Null", "True", "2027-01-09", "<<", "=", "---", "a: b", "a #b", "a,b"],
            *["[a]", "{a}", "*a", "&a", "!a", "${{ a }}", "'", '"', "\\n", "é", "\U0001f600"],
            *["include", "exclude", "matrix", "\u2028", "\u2029", "\ufeff", "\ufffe", "\uffff"],
            *["20.x", "32bit", "1.75.0", "1e", "0x", "0x_", "0b_", "1._", "2027-01", "2027-13-45"],
            *["1" + "a" * 1023, "1" + "a" * 1024, "1" * 1022, "1" * 1023],
            *["a" * 1024, "a" * 1025, " " * 1022, " " * 1023],
            *[f"a{chr(code)}b" for code in range(0xA1)],
        ]
        for text in texts:
            with self.subTest(text=text):
                name = text.replace("${{", "{{")  # A name with an expression is refused.
                self.check(product(**{name: [text, "other"], "z": [1, 2]}))
                self.check([{name: text}, {"p": 1}, {"q": 1}, {"r": 1}])

    def test_a_text_that_begins_with_a_digit_has_quotes_only_if_it_could_be_misread(self):
        texts = words("0178beEoxXf._+-/", 5) + words("1-", 11)
        text = to_yaml(Matrix(axes={"a": list(map(Value.text, texts))}, exclude=[], include=[]))
        items = text.removeprefix("matrix:\n  a: [").removesuffix("]\n").split(", ")
        for word, item in zip(texts, items, strict=True):
            is_safe = is_text_in_both_versions(word) and not is_misread_by_a_lax_reader(word)
            self.assertEqual(item, word if is_safe else f'"{word}"')

    def test_random_jobs_with_lookalike_values(self):
        rng = random.Random(1)
        values = ["debug", "Debug", "release", 1, "1", True, 0, "", False, 2, "2.0", 3, "x", "z"]
        for _ in range(300):
            axes = {name: rng.sample(values, rng.randint(1, 4)) for name in "abc"}
            jobs = [job for job in product(**axes) if rng.random() < 0.85]
            for job in jobs:
                if job["a"] is axes["a"][0]:
                    job["extra"] = job["b"]
                if rng.random() < 0.03:
                    del job["c"]
            limit = rng.choice([1, 5, 20, 256])
            self.check(jobs, limit)
            for names in ([], ["b", "a"]):
                matrices = self.check(jobs, limit, matrices=MatrixCount.fewest, axes=names)
                self.assertEqual(len(matrices), math.ceil(len(jobs) / limit))
                for matrix in matrices if names else []:
                    self.assertIn([key for key in matrix if "clude" not in key], ([], names))

    def test_ten_thousand_combinations_fill_the_fewest_matrices(self):
        digits = list(range(10))
        self.assertEqual(len(self.check(product(a=digits, b=digits, c=digits, d=digits))), 40)

    def test_a_thousand_jobs_with_no_pattern(self):
        rng = random.Random(2)
        self.check([{name: rng.randrange(5) for name in "abcdefgh"} for _ in range(1000)])

    def test_a_hundred_flags_that_are_each_set_in_one_job(self):
        self.check([{f"flag{k}": k == i for k in range(100)} for i in range(100)])

    def test_the_data_has_the_order_of_the_text(self):
        jobs = product(os=["linux", "mac"], node=[20, 22], a=[1]) + [{"a": 2, "node": 18, "os": "bsd"}]
        choices = {"matrices": MatrixCount.at_most(1), "axes": ["os", "node"]}
        [matrix] = plan(to_jobs(jobs), **choices)
        self.assertEqual(list(matrix.axes), ["os", "node"])
        self.assertEqual([list(entry) for entry in matrix.include], [["a"], ["os", "node", "a"]])
        self.assertEqual(to_yaml(matrix), written(jobs, **choices))

    def test_the_examples_in_the_readme_run(self):
        readme = pathlib.Path(__file__).parents[2] / "README.md"
        printed = io.StringIO()
        with contextlib.redirect_stdout(printed):
            for example in re.findall(r"```python\n(.*?)```", readme.read_text("utf-8"), re.DOTALL):
                exec(example, {})
        self.assertEqual(
            printed.getvalue(),
            "matrix:\n  node: [20, 22, 24]\n\nmatrix:\n  os: [linux]\n  node: [20, 22, 24]\n\n",
        )

    def test_a_faulty_choice_is_raised(self):
        jobs = product(os=["linux", "mac"])
        self.assertRaises(Problem.too_few_matrices, written, jobs, 1, matrices=MatrixCount.at_most(1))
        self.assertRaises(Problem.bad_axis, written, jobs, axes=["os", "OS"])
        self.assertRaises(Problem.unknown_axis, written, jobs, axes=["OS"])

    def test_a_problem_is_raised(self):
        self.assertRaises(Problem.empty_job, written, [{}])
        self.assertRaises(Problem.names_alike, written, [{"cc": "gcc", "CC": "gcc-14"}])
        self.assertRaises(Problem.expression_in_name, written, [{"${{ a }}": 1}])
        self.assertRaises(Problem.number_too_large, written, [{"seed": 2**53 + 1}])
        self.assertRaises(Unwritable, to_yaml, Matrix(axes={}, exclude=[], include=[]))


if __name__ == "__main__":
    unittest.main()
