# Renaming a public program

An HTTP service that carries a government program's new name through its pages in stages.
