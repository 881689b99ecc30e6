#!/bin/sh
# Starts the built server, opens its first screen in Chromium, and saves a picture in tmp/frames.png.
# It fails on a 500, or if the page is blank, or logs or throws an error.
# It's skipped if Chromium doesn't start.
cd "$(dirname "$0")/.." || exit

# Once the picture is taken, Chromium is killed and the profile that it was given is removed. But its
# network process outlives it for a moment and saves a file there, which fails the removal on a busy
# machine (ENOTEMPTY). So have it use a profile in this script's own temporary folder instead.
if REAL_CHROME=$(command -v "${CHROME:-chromium}"); then
    folder=$(mktemp -d) || exit
    export REAL_CHROME CHROME="$folder/chromium"
    cat > "$CHROME" <<'END'
#!/bin/sh
for flag; do
    shift
    case $flag in --user-data-dir=*) flag="--user-data-dir=$0-profile" ;; esac
    set -- "$@" "$flag"
done
exec "$REAL_CHROME" "$@"
END
    chmod +x "$CHROME" || exit
fi

exec node "$STET_ROOT/web/browser/screenshots.mjs" --skip-without-chromium "$PROGRAM" tmp/frames.png
