2367