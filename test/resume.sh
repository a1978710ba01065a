#!/bin/sh
# One journal sees a run through a stop, changed input, a mended helper and an outage.
set -eu

# Each answer has the tag of the run that got it.
cat > helper.sh << 'END'
tag=$(cat tag)
[ "$tag" = down ] && exit 1
echo ready
while read -r n request; do
  case "$request $tag" in
    "boom fixed") ;;
    boom*) exit 1 ;;
    "stop one") sleep 0.5; kill -TERM $(cut -d" " -f4 /proc/$PPID/stat); sleep 5; exit ;;
    saved*) request="saved $(grep -c boom harmful.txt)" ;;
  esac
  echo "$n $request $tag"
done
END

# check TAG ARGUMENTS REQUESTS CODE RESULTS MESSAGE
check() {
  echo "$1" > tag
  code=0
  printf '%s\n' $3 > in
  "$PROGRAM" -n 1 --depth 1 --journal journal --history /dev/stderr $2 < in > out 2> err || code=$?
  [ $code = "$4" ] && grep -q -F "$6" err || { echo "$1: exited with $code"; cat err; exit 1; }
  printf "$5" | diff - out
}

first='1\tok\ta one\n'
harmful='2\tfailed\tharmful\n'
fixed='2\tok\tboom fixed\n'
third='3\tok\tstop two\n'

check one 'sh helper.sh' 'a boom stop d' 143 \
  "$first${harmful}3\tfailed\tinterrupted\n4\tfailed\tinterrupted\n" \
  'the run was stopped by signal 15; 2 requests interrupted'
check two 'sh helper.sh' 'a boom stop d' 1 \
  "$first$harmful${third}4\tok\td two\n" '2 requests recalled from the journal'
check three 'sh helper.sh' 'a boom stop D a saved' 1 \
  "$first$harmful${third}4\tok\tD three\n5\tok\ta three\n6\tok\tsaved 1 three\n" \
  'request 2 is harmful: recalled from the journal'
check fixed '--retry-harmful sh helper.sh' 'a boom' 0 \
  "$first$fixed" '1 request recalled from the journal'
check down '--start-tries 1 sh helper.sh' 'a boom stop d e' 1 \
  "$first$fixed${third}4\tok\td two\n5\tfailed\tno_helper\n" '4 requests recalled from the journal'

check four 'sh helper.sh other' a 2 '' 'warmpool: the journal is for another helper'
check four '--harmful ./journal sh helper.sh' a 2 '' 'warmpool: the journal needs a file of its own'
printf "$first$harmful" > journal
check one 'sh helper.sh' a 2 '' "warmpool: the journal is damaged, or isn't one"

# Arguments are compared byte for byte, even if they aren't UTF-8.
: > journal
check one "sh helper.sh $(printf '\376')" a 0 "$first" 'a run began'
check one "sh helper.sh $(printf '\377')" a 2 '' 'warmpool: the journal is for another helper'

# A folder is no journal, even if the helper is in it.
printf '#!/bin/sh\necho ready\nexec cat\n' > runnable.sh
chmod +x runnable.sh
"$PROGRAM" --journal . ./runnable.sh < in 2> err || [ $? = 2 ]
echo 'warmpool: the journal needs a file of its own' | diff - err
