#!/bin/sh
# A folder that's named in place of a file is refused as such, wherever the helper is.
set -eu

mkdir tools
printf '#!/bin/sh\necho ready\nexec cat\n' > tools/helper
chmod +x tools/helper
ln -s tools link

failures=0
for option in --journal --harmful --history; do
  for folder in . tools link .. / "$(dirname "$(command -v sh)")"; do
    for helper in tools/helper "$PWD/link/helper" 'sh tools/helper'; do
      message="\"$folder\": it's a folder"
      if [ $option = --journal ]; then message='the journal needs a file of its own'; fi
      code=0
      said=$("$PROGRAM" $option "$folder" $helper < /dev/null 2>&1) || code=$?
      if [ "$code $said" != "2 warmpool: $message" ]; then
        echo "$option $folder $helper: $code $said"
        failures=$((failures + 1))
      fi
    done
  done
done

[ $failures = 0 ] || { echo "$failures of 54 cases failed"; exit 1; }
