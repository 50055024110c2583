# Old Rows New Fields

A Stet package that remembers every change to a record layout by permanent field identity, so that
rows written under any layout can be read under any other without being rewritten.
