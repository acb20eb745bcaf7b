# Ghazal Submission Desk

A TCP server that checks an Urdu ghazal line by line, before an editor reads it.

    stet build
    tmp/main --listen 127.0.0.1:7040 --meters meters.txt

meters.txt is the editor's table of meters, and explains its own notation.
