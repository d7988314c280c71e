"""What the scripts that send the largest inputs share."""
import time

WIDE = "\U00010428"  # A character that takes four bytes.


def timed(label, work):
    start = time.monotonic()
    result = work()
    print(f"{label}: {time.monotonic() - start:.2f} s")
    return result
