#!/bin/sh
# Enters a few rules for nouns in two varieties. It shows the API, and isn't a vetted grammar.
# Usage: examples/nouns.sh URL SENIOR_TOKEN
set -e
url=$1 token=$2

send() { curl -sS --fail -o /dev/null -X "$1" "$url$2" -H "Authorization: Bearer $token" --json "${3:-}"; }

# piece KIND FORM CLASS EXPLANATION [MEANING [SPELLING_CHANGE]]
piece() {
  send POST "/varieties/$variety/pieces" "{\"kind\": \"$1\", \"form\": \"$2\", \"class\": \"$3\",
    \"explanation\": \"$4\", \"meanings\": [${5:-}], \"spelling_changes\": [${6:-}]}"
}

# Names bring vowels that Quechua's own words lack, as in Pedro and José.
vowels='["a", "e", "i", "o", "u", "á", "é", "í", "ó", "ú"]'
after_vowel() { echo "{\"written\": \"$1\", \"after\": $vowels, \"explanation\": \"Shortened after a vowel\"}"; }

# enter VARIETY DESCRIPTION SHORT_FORM_OF_MI SUFFIX_FOR_TOO
enter() {
  variety=$1
  send PUT "/varieties/$variety" "{\"description\": \"$2\"}"

  # Each class may follow any that's listed before it.
  earlier=
  for class in noun owner plural case additive evidential; do
    send PUT "/varieties/$variety/classes/$class" '{"may_end_word": true}'
    for before in $earlier; do send PUT "/varieties/$variety/links/$before/$class"; done
    earlier="$earlier $class"
  done

  piece root wasi noun "house"
  piece suffix n owner "his or her"
  piece suffix kuna plural "more than one"
  piece suffix pi case "in, at"
  piece suffix "$4" additive "too, even"
  piece suffix mi evidential "the speaker knows it firsthand" \
    '{"distinction": "evidence", "value": "firsthand"}' "$(after_vowel "$3")"
  piece suffix si evidential "the speaker was told it" \
    '{"distinction": "evidence", "value": "reported"}' "$(after_vowel s)"
}

send PUT /distinctions/evidence '{"description": "Whether the witness saw it or was told it", "is_important": true}'
enter cusco "Cusco-Collao" n pis
enter ayacucho "Ayacucho-Chanka" m pas
