# Careful Batch Renamer

A full-screen terminal program for renaming the files in a folder. So far it lists them.

    stet build
    tmp/main FOLDER
