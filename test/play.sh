#!/bin/sh
# Starts the built server, opens its first screen in Chromium, and saves a picture in tmp/frames.png.
# It fails on a 500, or if the page is blank, or logs or throws an error.
# It's skipped if Chromium doesn't start. To have it fail instead, as in CI, remove --skip-without-chromium.
cd "$(dirname "$0")/.." || exit

# Stet deletes Chromium's profile as soon as it has stopped Chromium. On a busy machine, Chromium's helper
# processes are still writing there, and the run fails with ENOTEMPTY. So start Chromium through a wrapper
# that swaps the profile for one in tmp/play, which isn't deleted until the next run.
if PLAY_CHROMIUM=$(command -v "${CHROME:-chromium}"); then
  export PLAY_CHROMIUM CHROME="$PWD/tmp/play/chromium"
  rm -rf tmp/play
  mkdir -p tmp/play
  cat > "$CHROME" <<'END'
#!/bin/sh
for argument; do
  shift
  case $argument in --user-data-dir=*) argument="--user-data-dir=$(dirname "$0")/profile" ;; esac
  set -- "$@" "$argument"
done
exec "$PLAY_CHROMIUM" "$@"
END
  chmod +x "$CHROME"
fi

exec node "$STET_ROOT/web/browser/screenshots.mjs" --skip-without-chromium "$PROGRAM" tmp/frames.png
