#!/bin/sh
# Runs the built program, $PROGRAM, on files that are far larger than any real question.
set -eu

qti=http://www.imsglobal.org/xsd/imsqti_v2p1
template=http://www.imsglobal.org/question/qti_v2p1/rptemplates/map_response

# Prints the format once for each number from 1 to $1, with that number in place of each %d.
numbered() {
  awk -v count="$1" -v format="$2" 'BEGIN { for (n = 1; n <= count; n++) printf format, n, n }'
}

# Prints a question, given its response's attributes, and commands for its entries and its body.
question() {
  echo "<assessmentItem xmlns='$qti' identifier='big' title='Big' timeDependent='false'>"
  echo "<responseDeclaration identifier='RESPONSE' $1><mapping>"
  $2
  echo "</mapping></responseDeclaration>"
  echo "<outcomeDeclaration identifier='SCORE' cardinality='single' baseType='float' normalMaximum='1e9'/>"
  echo "<itemBody>"
  $3
  echo "</itemBody><responseProcessing template='$template'/></assessmentItem>"
}

# Checks a file, and expects this exit code and this text in the report.
expect_report() {
  code=0
  timeout 60 "$PROGRAM" "$1" > out || code=$?
  [ "$code" = "$2" ] || { echo "$1: expected exit code $2, but got $code"; exit 1; }
  grep -qF -- "$3" out || { echo "$1: expected '$3'"; exit 1; }
}

entries() { numbered 100000 "<mapEntry mapKey='c%d' mappedValue='%d' caseSensitive='false'/>\n"; }
choices() {
  echo "<choiceInteraction responseIdentifier='RESPONSE' maxChoices='10000'>"
  numbered 100000 "<simpleChoice identifier='c%d'>Choice %d</simpleChoice>\n"
  echo "</choiceInteraction>"
}

# The best 10,000 choices are worth 90,001 to 100,000 points each.
question "cardinality='multiple' baseType='identifier'" entries choices > choices.xml
expect_report choices.xml 1 'the best possible score is 950005000'

# With no limit, all 100,000 can be ticked.
sed "s/maxChoices='10000'/maxChoices='0'/" choices.xml > ticked.xml
expect_report ticked.xml 0 'ticking every choice earns the best score, 5000050000 points'

# Each of 100,000 mappings that are ignored mustn't take as long as reading the choices does.
mappings() { numbered 100000 "<mapEntry mapKey='c%d' mappedValue='%d'/></mapping><mapping>\n"; }
question "cardinality='multiple' baseType='identifier'" mappings choices |
  sed s/map_response/match_correct/ > ignored.xml
expect_report ignored.xml 1 'the declared maximum is out of reach'

# One long key mustn't widen every row of the key.
long_word() { numbered 1000000 x; }
with_long_key() { entries; echo "<mapEntry mapKey='$(long_word)' mappedValue='1e9'/>"; }
box() { echo "<p><textEntryInteraction responseIdentifier='RESPONSE'/></p>"; }
question "cardinality='single' baseType='string'" with_long_key box > text.xml
expect_report text.xml 0 'xxx" (1000000000 points)'

# Nor may it be read again for each key that comes after it, which would take minutes.
long_key_first() {
  echo "<mapEntry mapKey='$(numbered 1000000 xxxxxxxxxx)' mappedValue='1e9'/>"
  entries
}
question "cardinality='single' baseType='string'" long_key_first box > first.xml
expect_report first.xml 0 'xxx" (1000000000 points)'

# Overlapping keys are found among 100,000, even past a mistake.
sed "s/mappedValue='1' /mappedValue='one' /; s/'c99999'/'C2'/" text.xml > overlap.xml
expect_report overlap.xml 1 'the key "C2" also matches "c2"'

nested() { numbered "$depth" '<div>'; box; numbered "$depth" '</div>'; }
depth=990
question "cardinality='single' baseType='string'" entries nested > deep.xml
expect_report deep.xml 1 'the best possible score is 100000'
depth=100000
question "cardinality='single' baseType='string'" entries nested > deeper.xml
expect_report deeper.xml 3 'nested more than 1,000 deep'

# A choice is worded however long and deep its markup is.
raised() {
  echo "<choiceInteraction responseIdentifier='RESPONSE'><simpleChoice identifier='c1'>"
  numbered 990 '<sup>'
  numbered 100000 "<img src='%d.png' alt=''/>x<br/>"
  numbered 990 '</sup>'
  echo "</simpleChoice></choiceInteraction>"
}
one_entry() { echo "<mapEntry mapKey='c1' mappedValue='1e9'/>"; }
question "cardinality='single' baseType='identifier'" one_entry raised > raised.xml
expect_report raised.xml 0 "c1  1000000000  $(numbered 23 '^(')^…"

# Each of the scorer's rubrics is printed, however many there are and however deep they stand.
rubrics() {
  box
  numbered 990 '<div>'
  numbered 100000 "<rubricBlock view='scorer'><p>Note %d.</p></rubricBlock>\n"
  numbered 990 '</div>'
}
question "cardinality='single' baseType='string'" one_entry rubrics > rubrics.xml
expect_report rubrics.xml 0 'rubrics.xml: SOUND'
numbered 100000 '  Rubric:   Note %d.\n' > expected
grep Rubric: out | cmp - expected

# One that fills almost the largest file is printed whole, on one line.
notes() { numbered 4000000 "${1}Accept spelling %d."; }
long_rubric() { box; echo "<rubricBlock view='scorer'><p>"; notes '\n'; echo '</p></rubricBlock>'; }
question "cardinality='single' baseType='string'" one_entry long_rubric > long.xml
expect_report long.xml 0 'long.xml: SOUND'
echo "  Rubric:  $(notes ' ')" > expected
grep Rubric: out | cmp - expected

# A long namespace mustn't be copied for every element.
foreign() { echo "<div xmlns='$(long_word)'>"; numbered 100000 '<p/>'; echo '</div>'; }
question "cardinality='single' baseType='string'" entries foreign > namespace.xml
expect_report namespace.xml 3 'namespace.xml: UNCHECKED'

# Nor may one that's just short enough to be read be printed whole for every element.
strangers() { echo "<div xmlns:x='$(numbered 1000 x)'>"; numbered 100000 '<x:p/>'; echo '</div>'; }
question "cardinality='single' baseType='string'" one_entry strangers > strangers.xml
expect_report strangers.xml 3 'strangers.xml: UNCHECKED'
[ "$(wc -c < out)" -lt 25000000 ] || { echo "strangers.xml: the report is too long"; exit 1; }

# Prints a question with $1 drop-downs, each worth 9 billion points by a rule of its own.
many_parts() {
  echo "<assessmentItem xmlns='$qti' identifier='big' title='Big' timeDependent='false'>"
  numbered "$1" "<responseDeclaration identifier='G%d' cardinality='single' baseType='identifier'>\
<mapping><mapEntry mapKey='c%d' mappedValue='9e9'/></mapping></responseDeclaration>\n"
  echo "<outcomeDeclaration identifier='SCORE' cardinality='single' baseType='integer'/>"
  echo "<itemBody><p>"
  numbered "$1" "<inlineChoiceInteraction responseIdentifier='G%d'>\
<inlineChoice identifier='c%d'/></inlineChoiceInteraction>\n"
  echo "</p></itemBody><responseProcessing>"
  numbered "$1" "<responseCondition><responseIf><not><isNull><variable identifier='G%d'/></isNull>\
</not><setOutcomeValue identifier='SCORE'><sum><variable identifier='SCORE'/>\
<mapResponse identifier='G%d'/></sum></setOutcomeValue></responseIf></responseCondition>\n"
  echo "</responseProcessing></assessmentItem>"
}

# 10,000 parts may take a few seconds. Ten times as many would take minutes if any step searched all
# the parts for each one.
many_parts 10000 > parts.xml
timeout 5 "$PROGRAM" parts.xml > out || { echo "parts.xml: wasn't sound within 5 s"; exit 1; }
many_parts 100000 > parts.xml
expect_report parts.xml 0 'Total:    900000000000000 points'

# The last part is still checked if the first has no name.
sed "s/ responseIdentifier='G1'//; s/mapKey='c100000'/mapKey='z'/" parts.xml > unnamed.xml
expect_report unnamed.xml 1 "the key \"z\" isn't one of the choices"

# A file of over 100 MB isn't read, and the files after it are still checked.
head -c 100000000 /dev/zero > video.xml
expect_report video.xml 3 'video.xml: UNCHECKED'
printf x >> video.xml
code=0
"$PROGRAM" video.xml deep.xml > out 2> err || code=$?
[ "$code" = 2 ] || { echo "video.xml: expected exit code 2, but got $code"; exit 1; }
grep -qF 'video.xml' err && grep -qF 'deep.xml: FAULTY' out || { cat err; exit 1; }
