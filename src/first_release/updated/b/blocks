new.