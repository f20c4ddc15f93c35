# files: legacy/rental_book.py
