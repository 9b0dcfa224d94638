No charter has been adopted.
