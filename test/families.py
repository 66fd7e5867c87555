# Cousins and coats in the form that the page saves them, for the scripts in this folder.
import datetime

MICROMETERS_PER_CM = 10_000


def days_after(year, days):
    return datetime.date(year, 1, 1) + datetime.timedelta(days)


def cousin(at, name, born, chart="girl", cm=None):
    """`at` is the cousin's position in the family, and `cm` is a height on 1 June 2026."""
    marks = [] if cm is None else [{"date": "2026-06-01", "height": cm * MICROMETERS_PER_CM}]
    return {"id": at + 1, "profile": {"name": name, "born": str(born), "chart": chart}, "marks": marks}


def coat(at, low_cm, high_cm, first_winter=2020, owner=None):
    fit = {"low": round(low_cm * MICROMETERS_PER_CM), "high": round(high_cm * MICROMETERS_PER_CM)}
    return {"id": at + 1, "name": f"Coat{at:02}", **fit, "first_winter": first_winter, "owner": owner}


def family(cousins, coats):
    return {"children": list(cousins), "coats": list(coats)}
