"""Enters accounts and rules."""
from .service import call


def add_senior(name):
    """Returns the account's id and its token."""
    account = call("POST", "/accounts", {"name": name, "role": "senior"}, 201)["id"]
    return account, call("POST", f"/accounts/{account}/token", None, 201)["token"]


def set_distinction(name, description="x", is_important=True):
    call("PUT", f"/distinctions/{name}", {"description": description, "is_important": is_important}, 204)


def add_variety(variety, classes=(), links=(), description="x"):
    """Each of these classes may end a word. A link is a class, and then one that may follow it."""
    call("PUT", f"/varieties/{variety}", {"description": description}, 204)
    for name in classes:
        set_class(variety, name)
    for link in links:
        add_link(variety, *link)


def set_class(variety, name, may_end_word=True, takes_names=False):
    call("PUT", f"/varieties/{variety}/classes/{name}", {"may_end_word": may_end_word, "takes_names": takes_names}, 204)


def add_link(variety, class_name, next_class):
    call("PUT", f"/varieties/{variety}/links/{class_name}/{next_class}", None, 204)


def remove_link(variety, class_name, next_class):
    call("DELETE", f"/varieties/{variety}/links/{class_name}/{next_class}", None, 204)


def piece(kind, form, class_name, explanation="x", meanings=(), changes=()):
    """Returns the body that enters a piece."""
    return {"kind": kind, "form": form, "class": class_name, "explanation": explanation,
            "meanings": list(meanings), "spelling_changes": list(changes)}


def add_piece(variety, body):
    """Returns the piece's id."""
    return call("POST", f"/varieties/{variety}/pieces", body, 201)["id"]


def replace_piece(variety, piece_id, body):
    call("PUT", f"/varieties/{variety}/pieces/{piece_id}", body, 204)


def remove_piece(variety, piece_id):
    call("DELETE", f"/varieties/{variety}/pieces/{piece_id}", None, 204)
